import test_tabs { BrowserTab, css, open_blank_tab, open_tab }
import ./helpers/clicks { clear_hill, click_plot, finish_year, go_to }
import ./helpers/readings { piece_on }
import ./helpers/stored { Plantings, saved_plantings, store_plantings }

with test_tabs

test "each hill keeps its own plan through a reload, without what was undone" {
  tab = open_tab("/")
  clear_hill(tab)
  go_to(tab, "The Wedding Field")
  click_plot(tab, "A1")
  click_plot(tab, "A2")
  tab.click("Undo")
  tab.reload()
  expect ["A1", "A2", "C1"].map(name => piece_on(tab, name)) == ["Hive", "Open grass", "Crowheart"]
  go_to(tab, "Home Farm")
  expect piece_on(tab, "C2") == "Open grass"
}

test "a step that's redone is saved again" {
  tab = open_tab("/")
  click_plot(tab, "A1")
  tab.click("Undo")
  tab.click("Redo")
  tab.reload()
  expect piece_on(tab, "A1") == "Hive"
}

test "two tabs plant one hill, and neither can undo the other's work" {
  (first, second) = (open_tab("/"), open_tab("/"))
  click_plot(first, "A1")
  click_plot(second, "A2")
  expect piece_on(first, "A2") == "Hive" and piece_on(second, "A1") == "Hive"
  expect first.is_disabled("Undo")

  go_to(first, "Boulder Brow")
  click_plot(first, "A1")
  expect piece_on(second, "C2") == "Dawn Blush" and not second.is_disabled("Undo")
}

// Word of a save reaches other tabs a little late, and may never reach one that's frozen.
test "a tab that hasn't heard of another's save doesn't plant over it" {
  tab = open_tab("/")
  store_plantings(tab, [("home_farm", "E5:press")], is_heard: false)
  click_plot(tab, "A1")
  expect saved_plantings(tab) == [("home_farm", "A1:hive,E5:press")]
}

test "a piece stays on the hill though another hill's save is only noticed as it's planted" {
  tab = open_tab("/")
  store_plantings(tab, [("boulder_brow", "A1:hive")], is_heard: false)
  click_plot(tab, "A1")
  expect piece_on(tab, "A1") == "Hive" and not tab.is_disabled("Undo")
}

type Change = plant | turn | dig | drag | undo | redo | clear | replant

fn make(tab: BrowserTab, change: Change) {
  match change {
    :plant => click_plot(tab, "A3")
    :turn => click_plot(tab, "E5")
    :dig => tab.right_click(css("#plot-C2"))
    :drag => tab.drag(css("#plot-C2"), css("#plot-B2"))
    :undo => tab.press("ctrl+z")
    :redo => tab.press("ctrl+shift+z")
    :clear => {
      clear_hill(tab)
      tab.click("Undo")
    }
    :replant => {
      tab.click("Cellar")
      tab.click("Replant this orchard")
      if tab.count(css("button", text: "Keep mine")) == 1 {
        tab.click("Keep mine")
        tab.click("Close")
      }
    }
  }
}

// Returns what's saved afterward, and whether there's nothing to undo.
fn outcome(
  tab: BrowserTab,
  change: Change,
  other_save: Plantings,
  is_heard: Bool,
) -> (Plantings, Bool) {
  // Another tab's changes clear the history, and leave Home Farm as it first was.
  store_plantings(tab, [("home_farm", "")])
  store_plantings(tab, [])
  if change is :undo | :redo { click_plot(tab, "A1") }
  if change == :redo { tab.press("ctrl+z") }

  store_plantings(tab, other_save, is_heard: is_heard)
  make(tab, change)
  (saved_plantings(tab), tab.is_disabled("Undo"))
}

test "every change comes out the same, whether or not word of another tab's save has arrived" {
  set_time_limit(120s)
  other_save: Plantings = [
    each(("home_farm", "C2:dawn_blush,E5:right,K1:press"), ("boulder_brow", "A1:hive")),
  ]
  tab = open_tab("/")
  finish_year(tab)
  tab.click("Back to the hill")
  for change in Change.all {
    expect (change, outcome(tab, change, other_save, false))
      == (change, outcome(tab, change, other_save, true))
  }
}

test "a damaged save gives the hill as it first was" {
  tab = open_blank_tab()
  tab.store(:local, "planting/home_farm", each("A1:pear", "D3:hive"))
  tab.visit("/")
  expect piece_on(tab, "C2") == "Dawn Blush" and piece_on(tab, "D3") == "Boulder"
}
