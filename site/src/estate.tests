import test_tabs { css, open_tab }
import ./helpers/clicks { bottle, click_plot, finish_year, go_to, plant_mills_orchard }
import ./helpers/openings { open_mill, open_on, open_with }
import ./helpers/readings { heading, known_gold, no_known_gold, piece_on }
import ./helpers/stored {
  StoredHill, mill_named, saved_hills, saved_plantings, store_hills, stored_hill,
}
import ./rules/drafts { Draft }
import ./rules/helpers { mill_draft }

with test_tabs

test "made hills follow the originals, and each has its own planting, Undo and ribbon" {
  set_time_limit(120s)
  tab = open_with([mill_named("9.z", "Mill Bank"), mill_named("10.a", "Its Twin")])
  go_to(tab, "Its Twin")
  plant_mills_orchard(tab)
  go_to(tab, "Mill Bank")
  expect heading(tab) == "Mill Bank, Hill 9 of 10" and piece_on(tab, "D1") == "Open grass"
  expect tab.is_disabled("Undo")
  plant_mills_orchard(tab)
  finish_year(tab)
  tab.click("On to Its Twin")
  expect tab.count(css("dialog")) == 0 and tab.is_enabled("Undo")
  tab.reload()
  expect heading(tab) == "Its Twin, Hill 10 of 10" and piece_on(tab, "D1") == "Hive"
  expect known_gold(tab) == no_known_gold
  go_to(tab, "Mill Bank")
  expect heading(tab) == "Mill Bank, Hill 9 of 10, gold"
  expect known_gold(tab) == "Gold can be won with 3 pieces."
}

test "a damaged hill hides no other, and isn't written over" {
  set_time_limit(120s)
  whole = mill_named("b", "Broken").text
  damaged: List<StoredHill> = [
    StoredHill { key: "b", text: whole[..whole.size / 2] },
    StoredHill { key: "c", text: whole.replace(`"8"`, `"501"`) },
    StoredHill { key: "d", text: whole.replace("press,", "pear,") },
    StoredHill { key: "e", text: "42" },
  ]
  tab = open_with([mill_named("a", "First")] + damaged + [mill_named("f", "Last")])
  go_to(tab, "Last")
  plant_mills_orchard(tab)
  bottle(tab)
  tab.reload()
  expect heading(tab) == "Last, Hill 10 of 10, gold"
  expect saved_hills(tab)[1..5] == damaged
}

test "what's meant for a hill that another tab has deleted is never done to Home Farm" {
  set_time_limit(120s)
  tab = open_tab("/")
  click_plot(tab, "A1")
  click_plot(tab, "A2")
  tab.click("Undo")
  for deed in ["plant", "undo", "redo", "clear"] {
    store_hills(tab, [mill_named(deed, "Mill Bank")])
    go_to(tab, "Mill Bank")
    click_plot(tab, "B1")
    if deed == "clear" { tab.click("Clear the hill") }
    saved = saved_plantings(tab)
    store_hills(tab, [], is_heard: false)
    match deed {
      "plant" => click_plot(tab, "A3")
      "undo" => tab.press("ctrl+z")
      "redo" => tab.press("ctrl+shift+z")
      else => tab.click("Clear it")
    }

    expect heading(tab) == "Home Farm, Hill 1 of 8" and saved_plantings(tab) == saved
  }
}

test "a year wins nothing on a hill whose orders another tab has changed meanwhile" {
  is_heard = each(true, false)
  tab = open_mill()
  plant_mills_orchard(tab)
  tab.click("Run the year")
  var easier = mill_draft()
  easier.orders[0].apples = "7"
  store_hills(tab, [stored_hill("a", easier)], is_heard: is_heard)
  if not is_heard { tab.click("Skip to the cider") }
  expect tab.is_visible("Run the year") and tab.is_visible("A bitter blend of 7+ apples")
  expect heading(tab) == "Mill Bank, Hill 9 of 9" and tab.is_disabled("Undo")
}

test "a hill with a bare shed starts with the spade in hand" {
  tab = open_on(Draft { ..mill_draft(), shed: Draft.blank().shed })
  expect tab.texts(css(".tool[aria-pressed=true]")) == ["Dig up"]
}
