import test_tabs { css, open_tab, wait }
import ./helpers/clicks { go_to, plant_sisters_orchard }
import ./helpers/readings { piece_on, sisters_pieces }
import ./helpers/stored { saved_plantings }

with test_tabs

test "Clear the hill asks first, by the hill's name, and declining changes nothing" {
  set_time_limit(120s)
  tab = open_tab("/")
  plant_sisters_orchard(tab)
  saved = saved_plantings(tab)
  for declines_by_key in [false, true] {
    tab.click("Clear the hill")
    expect saved_plantings(tab) == saved
    expect tab.is_visible("Clear The Two Sisters?")
    if declines_by_key { tab.press("escape") } else { tab.click("Keep it") }
    expect sisters_pieces(tab) == 7 and saved_plantings(tab) == saved
  }

  tab.click("Clear the hill")
  tab.click("Clear it")
  expect sisters_pieces(tab) == 0 and piece_on(tab, "F1") == "Dawn Blush"
}

test "a year that ends while the question is open doesn't change which hill is cleared" {
  set_time_limit(120s)
  tab = open_tab("/?hill=hedgers_bank&plan=F1:hive")
  tab.visit("/?hill=lonely_tree&plan=G2:hive,H2:rusty_monk,F4:press")
  tab.set_frame_rate(4)
  tab.click("Run the year")
  tab.click("Clear the hill")
  wait(20s)
  tab.click("On to Hedger's Bank")
  tab.click("Clear it")
  expect tab.texts(css(".hill-title")) == ["The Lonely Tree"]
  expect piece_on(tab, "G2") == "Open grass"
  go_to(tab, "Hedger's Bank")
  expect piece_on(tab, "F1") == "Hive"
}
