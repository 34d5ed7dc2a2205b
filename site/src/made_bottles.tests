import test_tabs { css }
import ./helpers/clicks {
  bottle, click_plot, go_to, plant_all, plant_sisters_orchard, replant, win_mill,
}
import ./helpers/openings { open_mill, open_with, open_won_mill }
import ./helpers/readings { heading, piece_on }
import ./helpers/stored { saved_hills, store_hills, stored_hill }
import ./rules/drafts { Draft }
import ./rules/helpers { mill_draft }
import ./rules/hills { Original }

with test_tabs

test "a bottle brings its hill back if the listed one differs in any part, even its story" {
  set_time_limit(120s)
  tab = open_won_mill()
  retold = stored_hill("a", Draft { ..mill_draft(), story: "Below the weir." })
  store_hills(tab, [retold])
  replant(tab)
  expect heading(tab) == "Mill Bank, Hill 10 of 10" and piece_on(tab, "D1") == "Hive"
  expect saved_hills(tab) is [first, _] and first == retold

  // It gives the same bottles as before, which are kept once.
  bottle(tab)
  tab.click("Cellar")
  expect tab.count(css(".rack")) == 1
}

test "a bottle goes back to its own hill, though an earlier one is the same in every part" {
  set_time_limit(120s)
  twin = Draft.of(Original.two_sisters.hill().design)
  tab = open_with([stored_hill("a", twin), stored_hill("b", twin)])
  tab.store(:local, "hill", `"made/b"`)
  tab.reload()
  plant_all(tab, [
    ("E3", "Hive"), ("F4", "Right hedge"), ("G5", "Right hedge"), ("H5", "Right hedge"),
  ])
  bottle(tab)
  go_to(tab, "Home Farm")
  replant(tab)
  expect heading(tab) == "The Two Sisters, Hill 10 of 10"
}

test "a hill that another tab changes while the question is open isn't replanted" {
  set_time_limit(120s)
  tab = open_won_mill()
  click_plot(tab, "K1")
  replant(tab)
  changed = Draft { ..mill_draft(), title: "Weir Bank", ground: "A1:boulder" }
  store_hills(tab, [stored_hill("a", changed)], is_heard: false)
  tab.click("Plant it")
  expect heading(tab) == "Mill Bank, Hill 10 of 10" and piece_on(tab, "K1") == "Open grass"
  go_to(tab, "Weir Bank")
  expect piece_on(tab, "K1") == "Left hedge"
}

test "a damaged hill in the cellar hides no other bottle, and no ribbon" {
  set_time_limit(120s)
  tab = open_mill()
  plant_sisters_orchard(tab)
  bottle(tab)
  win_mill(tab)
  whole = tab.stored(:local, "cellar") else panic("the cellar wasn't saved")
  go_to(tab, "The Two Sisters")
  tab.click("Cellar")
  expect tab.count(css(".rack")) == 2
  for (part, damaged) in [("long_grass", "long"), ("orders", "odors"), (`"made"`, `"mad"`)] {
    tab.store(:local, "cellar", whole.replace(part, damaged))
    expect tab.texts(css(".origin")) == ["The Two Sisters", "The Two Sisters"]
    expect heading(tab) == "The Two Sisters, Hill 4 of 9, gold"
  }
}
