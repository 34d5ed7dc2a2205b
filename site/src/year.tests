import test_tabs { BrowserTab, becomes_true, css, open_tab, wait }
import ./helpers/clicks { click_plot }
import ./helpers/readings { crops }
import ./helpers/samples { with_thirty_trees }

with test_tabs

fn start_year(tab: BrowserTab) {
  tab.set_frame_rate(5)
  tab.click("Run the year")
}

test "week by week, trees bloom, bees visit those with partners, and fruit sets" {
  tab = open_tab("/")
  start_year(tab)
  wait(700ms)
  for (week, in_blossom, bees, tags) in [
    (1, 2, 2, "4 4 0 0 0"),
    (2, 3, 3, "8 8 4 0 0"),
    (3, 3, 3, "8 12 8 4 0"),
    (4, 2, 2, "8 12 12 8 0"),
    (5, 2, 0, "8 12 12 8 0"),
    (6, 1, 0, "8 12 12 8 0"),
  ] {
    expect tab.texts(css(".time-of-year")) == ["Week {week}"]
    expect (tab.count(css(".scene .in-blossom")), tab.count(css(".bee"))) == (in_blossom, bees)
    expect crops(tab).join(" ") == tags
    wait(1s)
  }

  expect tab.is_visible("Summer") and tab.count(css(".fruit")) == 40
}

fn count_in_presses(tab: BrowserTab) -> Int {
  tab.texts(css(".press-tag")).sum(tag => tag.cut(' ').1?.to_int() else panic("a tag has a count"))
}

test "all through fall, each apple is either on the hill or counted in a press" {
  tab = open_tab("/")
  click_plot(tab, "F5")
  start_year(tab)
  wait(7.7s)
  expect tab.count(css(".fruit")) == 0 and count_in_presses(tab) == 0
  for _ in 0..16 {
    expect tab.count(css(".loose-apple")) + count_in_presses(tab) == 40
    wait(500ms)
  }

  expect tab.is_visible("Pressing day") and count_in_presses(tab) == 34
}

test "a tag on the grass counts the apples as they arrive, and the tags end up with them all" {
  tab = open_tab("/")
  click_plot(tab, "F5")
  expect tab.texts(css(".grass-tag")) == ["6 lost"]
  start_year(tab)
  var counts = List<Int>()
  while not tab.is_visible("Pressing day") {
    count = tab.texts(css(".grass-tag")).sum(leading_number)
    if counts.last() != count { counts.push(count) }
    wait(400ms)
  }

  expect counts.first() == 0
    and counts.last() == 6
    and counts.size > 3
    and counts == counts.sorted()
  expect tab.texts(css(".grass-tag")) == ["6 lost"] and count_in_presses(tab) == 34
}

test "a double click runs the year without skipping it" {
  tab = open_tab("/")
  tab.double_click("Run the year")
  expect tab.texts(css(".time-of-year")) == ["Week 1"]
}

test "the hill can't be planted while the year runs, and Undo calls the year off" {
  tab = open_tab("/")
  click_plot(tab, "F5")
  start_year(tab)
  wait(9s)
  expect tab.count(css("#plot-F5")) == 0
  tab.click("Undo")
  wait(20s)
  expect tab.is_visible("Run the year") and not tab.is_visible("Pressing day")
  start_year(tab)
  expect tab.texts(css(".time-of-year")) == ["Week 1"]
  expect becomes_true(20s, () => tab.is_visible("Pressing day"))
}

test "someone who asks for less motion goes straight to the cider" {
  tab = open_tab("/")
  tab.set_reduced_motion(true)
  tab.click("Run the year")
  expect tab.is_visible("Pressing day")
}

test "an orchard of all thirty trees accounts for every apple on its labels or in the grass" {
  set_time_limit(120s)
  pieces = "B2:hive,D2:hive,F2:hive,H2:hive,J2:hive,G4:hive,C7:press,E7:press,G7:press,H7:press"
  tab = open_tab("/?hill=home_farm&plan={with_thirty_trees(pieces)}")
  expect tab.count(css(".crop-tag")) == 30
  grown = tab.texts(css(".crop-tag")).sum(leading_number)
  start_year(tab)
  wait(18s)
  labeled = tab.texts(css(".lots li")).sum(leading_number)
  expect grown > 250 and labeled > 100
  expect tab.texts(css(".trees small, .lots li:not(:has(.trees))")).sum(leading_number) == labeled
  expect labeled + tab.count(css(".loose-apple")) == grown
  expect tab.count(css(".emblem .apple")) == labeled
  expect tab.texts(css(".grass-tag")).sum(leading_number) + count_in_presses(tab) == grown
}

fn leading_number(text: Text) -> Int { text.cut(' ').0.to_int() else panic("there's no number") }
