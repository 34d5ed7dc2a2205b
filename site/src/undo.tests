import test_tabs { BrowserTab, open_tab }
import ./helpers {
  clear_hill, click_plot, go_to, piece_on, plant, plant_sisters_orchard, sisters_pieces,
}

with test_tabs

// Names those of Undo and Redo that are enabled.
fn enabled(tab: BrowserTab) -> List<Text> {
  buttons: List<Text> = ["Undo", "Redo"]
  buttons.filter(button => tab.is_enabled(button))
}

fn plant_two_hills(tab: BrowserTab) {
  go_to(tab, "The Lonely Tree")
  click_plot(tab, "E3")
  go_to(tab, "Hedger's Bank")
  click_plot(tab, "F1")
}

test "one Undo brings back a cleared orchard, after a look at another hill" {
  tab = open_tab("/")
  plant_sisters_orchard(tab)
  clear_hill(tab)
  go_to(tab, "Home Farm")
  go_to(tab, "The Two Sisters")
  expect sisters_pieces(tab) == 0 and enabled(tab) == ["Undo"]
  tab.click("Undo")
  expect sisters_pieces(tab) == 7
}

test "each hill keeps its own Undo and Redo until the page is reloaded" {
  tab = open_tab("/")
  plant_two_hills(tab)
  go_to(tab, "The Lonely Tree")
  expect enabled(tab) == ["Undo"]
  tab.click("Undo")
  expect piece_on(tab, "E3") == "Open grass" and enabled(tab) == ["Redo"]
  go_to(tab, "Hedger's Bank")
  expect piece_on(tab, "F1") == "Hive" and enabled(tab) == ["Undo"]
  go_to(tab, "The Lonely Tree")
  tab.click("Redo")
  expect piece_on(tab, "E3") == "Hive"

  tab.reload()
  expect piece_on(tab, "E3") == "Hive" and enabled(tab).is_empty()
  go_to(tab, "Hedger's Bank")
  expect piece_on(tab, "F1") == "Hive" and enabled(tab).is_empty()
}

test "a hill that another tab changes out of sight forgets its history, and no other does" {
  first = open_tab("/")
  plant_two_hills(first)
  second = open_tab("/")
  go_to(second, "The Lonely Tree")
  plant(second, "Press", "C3")

  go_to(first, "The Lonely Tree")
  expect piece_on(first, "E3") == "Hive" and piece_on(first, "C3") == "Press"
  expect enabled(first).is_empty()
  go_to(first, "Hedger's Bank")
  expect enabled(first) == ["Undo"]
  first.click("Undo")
  expect piece_on(first, "F1") == "Open grass"
}
