import test_tabs { BrowserTab, css, open_tab, wait }
import ./helpers/clicks { clear_hill, click_plot, go_to, plant_sisters_orchard }
import ./helpers/readings { piece_on }
import ./helpers/stored { store_plantings }

with test_tabs

fn press_all(tab: BrowserTab, keys: Str) {
  for name in keys.split(' ') { tab.press(name) }
}

test "the hill can be planted and dug from the keyboard" {
  tab = open_tab("/")
  tab.focus("Run the year")
  press_all(tab, "tab up 5 enter down r space left delete")
  expect ["F1", "F2", "E2"].map(name => piece_on(tab, name))
    == ["Crowheart", "Right hedge", "Open grass"]
  tab.press("ctrl+z")
  expect piece_on(tab, "E2") == "Hive"
  tab.press("ctrl+shift+z")
  expect piece_on(tab, "E2") == "Open grass"
}

test "Y runs the year, and Escape stops it" {
  tab = open_tab("/")
  tab.press("y")
  expect tab.is_visible("Skip to the cider")
  tab.press("escape")
  expect tab.is_visible("Run the year") and tab.count(css("dialog")) == 0
}

test "S turns the season, and the arrows stop at the edge of the hill" {
  tab = open_tab("/")
  tab.focus(css("#plot-J7"))
  press_all(tab, "s right right down")
  expect tab.count(css(".in-fall")) == 1 and tab.is_focused(css("#plot-K7"))
  tab.press("s")
  expect tab.count(css(".in-spring")) == 1
}

test "a key can't pick what the shed doesn't have" {
  tab = open_tab("/")
  go_to(tab, "Hedger's Bank")
  tab.focus(css("#plot-F1"))
  press_all(tab, "p enter")
  expect piece_on(tab, "F1") == "Hive"
}

test "the guide lists the keys, which do nothing while it's open" {
  tab = open_tab("/")
  tab.click("How to play")
  expect tab.is_visible("Run or skip the year") and tab.is_visible("Hills of your own")
  tab.press("y")
  tab.click("Close")
  expect tab.is_visible("Run the year")
}

test "the focus comes back to its plot after a year that's finished, or stopped" {
  tab = open_tab("/")
  plant_sisters_orchard(tab)
  tab.focus(css("#plot-E4"))
  for keys in ["y y escape", "y escape"] {
    press_all(tab, keys)
    expect tab.is_visible("Run the year") and tab.count(css("dialog")) == 0
    expect tab.is_focused(css("#plot-E4"))
  }

  expect tab.is_visible("The gold is already won. 16 apples will fall, and none will be lost.")
}

type Ending =
  | runs_out
  | skipped
  | next_hill
  | no_motion
  | escape
  | undo
  | cleared
  | other_hill
  | other_tab

fn play_year(tab: BrowserTab, ending: Ending) {
  tab.set_reduced_motion(ending == :no_motion)
  tab.press("y")
  match ending {
    :runs_out => {
      wait(20s)
      tab.click("Back to the hill")
    }
    :skipped => {
      tab.click("Skip to the cider")
      tab.press_in("Back to the hill", "enter")
    }
    :next_hill => {
      tab.press("y")
      tab.click("On to Hedger's Bank")
    }
    :no_motion | :escape => tab.press("escape")
    :undo => tab.press("ctrl+z")
    :cleared => clear_hill(tab)
    :other_hill => go_to(tab, "Boulder Brow")
    :other_tab => store_plantings(tab, [("lonely_tree", "A1:hive")])
  }
}

test "however a year that began on a plot ends, the keys go on from that plot" {
  set_time_limit(120s)
  tab = open_tab("/")
  for i, ending in Ending.all {
    store_plantings(tab, [("lonely_tree", "H2:rusty_monk,F4:press")])
    go_to(tab, "The Lonely Tree")
    click_plot(tab, "G2")
    tab.set_frame_rate(4)
    column = "ABCDEFGHIJK"[i..i + 1]
    tab.focus(css("#plot-{column}4"))
    play_year(tab, ending)
    expect (ending, tab.is_focused(css("#plot-{column}4"))) == (ending, true)
    tab.press("down")
    expect tab.is_focused(css("#plot-{column}5"))
  }
}

test "a year that began on its button leaves the focus there, even after one that began on a plot" {
  tab = open_tab("/")
  tab.focus(css("#plot-E4"))
  press_all(tab, "y escape")
  tab.focus("Run the year")
  for keys in ["enter escape", "y y escape"] {
    press_all(tab, keys)
    expect tab.is_focused("Run the year")
  }
}
