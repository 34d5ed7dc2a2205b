import test_tabs { BrowserTab, css, open_tab }
import ./helpers/clicks {
  bottle, change_hill, click_plot, finish_year, go_to, labels_in_cellar, link_from, plant,
  plant_mills_orchard, replant, retype,
}
import ./helpers/openings { open_mill, open_won_mill }
import ./helpers/readings { can_share, heading, known_gold, mills_pieces, no_known_gold, piece_on }
import ./helpers/stored {
  saved_hills, saved_plantings, saves, store_hills, store_plantings, stored_hill,
}
import ./rules/drafts { Draft }
import ./rules/helpers { mill_draft }

with test_tabs

test "a new name disturbs nothing, and a new ground takes the ribbon, the known gold and Undo" {
  set_time_limit(120s)
  name = "Ann & Bo's #1, 100% <b>Äpfel</b> 🍎"
  tab = open_won_mill()
  retype(tab, [("Name", name)])
  expect heading(tab) == "{name}, Hill 9 of 9, gold" and tab.is_enabled("Undo")
  expect known_gold(tab) == "Gold can be won with 3 pieces."
  expect mills_pieces(tab) == ["Right hedge", "Hive", "Left hedge"]
  friend = open_tab(link_from(tab, "Share this hill"), browser: "friend")
  expect heading(friend) == "{name}, Hill 9 of 9" and friend.count(css(".hill-title b")) == 0

  change_hill(tab, () => plant(tab, "Boulder", "K7"))
  expect tab.count(css("dialog")) == 0
    and mills_pieces(tab) == ["Right hedge", "Hive", "Left hedge"]
  expect heading(tab) == "{name}, Hill 9 of 9" and known_gold(tab) == no_known_gold
  expect not can_share(tab)
  expect tab.is_disabled("Undo")
  bottle(tab)
  expect heading(tab) == "{name}, Hill 9 of 9, gold"
}

test "Save asks before it digs anything up, and another tab follows" {
  set_time_limit(120s)
  tab = open_mill()
  plant_mills_orchard(tab)
  click_plot(tab, "K1")
  other = open_tab("/")
  tab.click("Change this hill")
  plant(tab, "Boulder", "C3")
  tab.type("Hedges in the shed", "1")
  before = saves(tab)
  tab.click("Save")
  expect tab.is_visible("Dig up C3 and K1?")
  tab.click("Keep working")
  expect saves(tab) == before

  tab.click("Save")
  tab.click("Dig up and save")
  for each_tab in [tab, other] {
    expect mills_pieces(each_tab) == ["Boulder", "Hive", "Left hedge"]
      and piece_on(each_tab, "K1") == "Open grass"
    expect each_tab.texts(css(".press-tag")) == ["Bitter 12"]
    expect each_tab.texts(css(".grass-tag")) == ["4 lost"] and each_tab.count(css("#lost-B7")) == 1
  }
}

test "Save asks again if another tab plants more to lose while its question is open" {
  set_time_limit(120s)
  tab = open_mill()
  plant(tab, "Left hedge", "K1")
  retype(tab, [("Hedges in the shed", "0")])
  expect tab.is_visible("Dig up K1?")
  store_plantings(tab, [("made/a", "A1:hive,B1:left,K1:left")], is_heard: false)
  tab.click("Dig up and save")
  expect tab.is_visible("Dig up B1 and K1?")
  tab.click("Dig up and save")
  expect saved_plantings(tab) == [("made/a", "A1:hive")]
}

test "a bottle outlasts a change to its hill and its deletion, and brings it back once" {
  set_time_limit(180s)
  tab = open_won_mill()
  [label] = labels_in_cellar(tab) else panic("there isn't just one bottle")
  expect label.contains("Bitter cider") and label.ends_with("Mill Bank")
  expect label.contains("8 Dawn Blush from C1") and label.contains("8 Rusty Monk from E1")

  tab.click("Change this hill")
  tab.type("Name", "Weir Bank")
  tab.right_click(css("#plot-E1"))
  plant(tab, "Green Vixen", "E1")
  tab.click("Save")
  expect tab.texts(css(".press-tag")) == ["Sharp 8"] and labels_in_cellar(tab) == [label]

  other = open_tab("/")
  for answer in ["Keep it", "Delete it"] {
    expect heading(other) == "Weir Bank, Hill 9 of 9"
    tab.click("Delete this hill")
    expect tab.is_visible("Delete Weir Bank?")
    tab.click(answer)
  }

  expect heading(tab) == "Home Farm, Hill 1 of 8" and heading(other) == "Home Farm, Hill 1 of 8"
  expect tab.count(css("button", text: "Change this hill")) == 0
  expect tab.count(css("button", text: "Delete this hill")) == 0
  expect labels_in_cellar(tab) == [label]
  tab.reload()
  expect labels_in_cellar(tab) == [label]
  for _ in 0..2 {
    replant(tab)
    expect heading(tab) == "Mill Bank, Hill 9 of 9" and piece_on(tab, "E1") == "Rusty Monk"
    expect mills_pieces(tab) == ["Right hedge", "Hive", "Left hedge"]
  }
}

test "a change to the orders alone takes Undo away, even in a tab that's on another hill" {
  set_time_limit(120s)
  tab = open_mill()
  click_plot(tab, "A1")
  other = open_tab("/")
  go_to(tab, "Home Farm")
  click_plot(tab, "A1")
  retype(other, [("Wish of order 1", "2 varieties")])
  expect tab.is_enabled("Undo")
  go_to(tab, "Mill Bank")
  expect tab.is_visible("A bitter blend of 8+ apples, with 2 varieties in it")
  expect tab.is_disabled("Undo") and piece_on(tab, "A1") == "Hive"
}

test "two tabs that change different parts of one hill both have their way" {
  set_time_limit(120s)
  is_heard = each(true, false)
  tab = open_mill()
  tab.click("Change this hill")
  tab.type("Name", "Weir Bank")
  theirs = Draft { ..mill_draft(), title: "Their Bank", ground: "K7:boulder" }
  store_hills(tab, [stored_hill("a", theirs)], is_heard: is_heard)
  if is_heard { expect piece_on(tab, "K7") == "Boulder" }
  tab.click("Save")
  expect saved_hills(tab) == [stored_hill("a", Draft { ..theirs, title: "Weir Bank" })]
}

test "if another tab deletes the hill that's being changed, only unsaved work keeps the form open" {
  set_time_limit(120s)
  has_work = each(true, false)
  tab = open_mill()
  tab.click("Change this hill")
  if has_work { tab.type("Name", "Weir Bank") }
  store_hills(tab, [])
  if has_work {
    expect tab.is_visible("Another tab has deleted this hill. Save will add it again.")
    tab.click("Save")
  }

  expect heading(tab) == if has_work { "Weir Bank, Hill 9 of 9" } else { "Home Farm, Hill 1 of 8" }
}

test "clicking about at random in the maker breaks nothing" {
  set_time_limit(180s)
  tab = open_mill()
  plant_mills_orchard(tab)
  tab.set_frame_rate(4)
  tab.click("Change this hill")
  tab.run_random_steps(60)
}

test "a wish for 2 varieties is met by a blend of three" {
  set_time_limit(120s)
  tab = open_won_mill()
  tab.click("Change this hill")
  plant(tab, "Green Vixen", "D2")
  tab.type("Wish of order 1", "2 varieties")
  tab.click("Save")
  finish_year(tab)
  expect tab.count(css(".flagon")) == 1 and tab.texts(css(".customer")) == ["Sold to The miller"]
  expect tab.texts(css(".lots li"))
    == ["8 Dawn Blush from C1", "12 Rusty Monk from E1", "8 Green Vixen from D2"]
  tab.click("Back to the hill")
  expect heading(tab) == "Mill Bank, Hill 9 of 9, gold"
}

test "a story keeps its line break, but is shown on one line" {
  set_time_limit(120s)
  tab = open_won_mill()
  retype(tab, [("Story", "Below\nthe weir.")])
  tab.reload()
  expect heading(tab) == "Mill Bank, Hill 9 of 9, gold"
  expect tab.texts(css(".story")) == ["Below the weir."]

  // The known gold takes one line.
  expect tab.bounding_box(css(".story")).height < 1.5 * tab.bounding_box(css(".known-gold")).height
  tab.click("Change this hill")
  expect tab.value("Story") == "Below\nthe weir."
}
