import random
import test_tabs { BrowserTab, open_tab }
import ./helpers/clicks { clear_hill, click_plot, go_to, plant, plant_sisters_orchard }
import ./helpers/readings { piece_on, sisters_pieces }
import ./helpers/stored { Plantings, saved_plantings, store_plantings }
import ./rules/hills { Original }

with test_tabs

// Names those of Undo and Redo that are enabled.
fn enabled(tab: BrowserTab) -> List<Text> {
  buttons: List<Text> = ["Undo", "Redo"]
  buttons.filter(button => tab.is_enabled(button))
}

fn plant_two_hills(tab: BrowserTab) {
  go_to(tab, "The Lonely Tree")
  click_plot(tab, "E3")
  go_to(tab, "Hedger's Bank")
  click_plot(tab, "F1")
}

test "Undo doesn't reach back to another hill" {
  tab = open_tab("/")
  click_plot(tab, "A1")
  go_to(tab, "Boulder Brow")
  expect tab.is_disabled("Undo") and piece_on(tab, "A1") == "Open grass"
}

test "one Undo brings back a cleared orchard, after a look at another hill" {
  tab = open_tab("/")
  plant_sisters_orchard(tab)
  clear_hill(tab)
  go_to(tab, "Home Farm")
  go_to(tab, "The Two Sisters")
  expect sisters_pieces(tab) == 0 and enabled(tab) == ["Undo"]
  tab.click("Undo")
  expect sisters_pieces(tab) == 7
}

test "each hill keeps its own Undo and Redo until the page is reloaded" {
  tab = open_tab("/")
  plant_two_hills(tab)
  go_to(tab, "The Lonely Tree")
  expect enabled(tab) == ["Undo"]
  tab.click("Undo")
  expect piece_on(tab, "E3") == "Open grass" and enabled(tab) == ["Redo"]
  go_to(tab, "Hedger's Bank")
  expect piece_on(tab, "F1") == "Hive" and enabled(tab) == ["Undo"]
  go_to(tab, "The Lonely Tree")
  tab.click("Redo")
  expect piece_on(tab, "E3") == "Hive"

  tab.reload()
  expect piece_on(tab, "E3") == "Hive" and enabled(tab).is_empty()
  go_to(tab, "Hedger's Bank")
  expect piece_on(tab, "F1") == "Hive" and enabled(tab).is_empty()
}

test "a hill that another tab changes out of sight forgets its history, and no other does" {
  first = open_tab("/")
  plant_two_hills(first)
  second = open_tab("/")
  go_to(second, "The Lonely Tree")
  plant(second, "Press", "C3")

  go_to(first, "The Lonely Tree")
  expect piece_on(first, "E3") == "Hive" and piece_on(first, "C3") == "Press"
  expect enabled(first).is_empty()
  go_to(first, "Hedger's Bank")
  expect enabled(first) == ["Undo"]
  first.click("Undo")
  expect piece_on(first, "F1") == "Open grass"
}

// A plain account of one hill. It has each version that Undo or Redo may reach, as a save has it.
data Versions { texts: List<Text> = [""], current: Int = 0 }

fn Versions.text(self) -> Text { @texts[@current] }

fn Versions.add(edit self, text: Str) {
  if text == @text() { return }
  @texts.truncate(@current + 1)
  @texts.push(text)
  @current += 1
}

// What a click on A1 makes of a save, with a left hedge in hand.
fn with_click(text: Str) -> Text {
  if text.contains("A1:left") { return text.replace("A1:left", "A1:right") }
  if text.contains("A1:right") { return text.replace("A1:right", "A1:left") }
  if text.is_empty() { "A1:left" } else { "A1:left,{text}" }
}

const three_hills: List<Original> = [:hedgers_bank, :two_sisters, :boulder_brow]

fn save_of(model: [Versions]) -> Plantings {
  List.filled_by(3, i => (Text(three_hills[i].name), model[i].text())).sorted()
}

test "in any mix of hills and tabs, Undo and Redo retrace only this tab's steps on the hill on show" {
  set_time_limit(180s)
  var dice = random.new(each(1, 2)), model = List.filled(3, Versions {})
  var shown = 0, is_behind = false, retraced = 0
  tab = open_tab("/")
  store_plantings(tab, save_of(model))
  go_to(tab, three_hills[shown].title)
  for step in 0..80 {
    match dice.below(12) {
      0..=2 => {
        tab.click("Left hedge")
        click_plot(tab, "A1")
        model[shown].add(with_click(model[shown].text()))
        is_behind = false
      }
      3 => if tab.is_enabled("Clear the hill") {
        clear_hill(tab)
        model[shown].add("")
        is_behind = false
      }
      4..=8 => {
        is_undo = dice.below(5) < 3
        tab.press(if is_undo { "ctrl+z" } else { "ctrl+shift+z" })
        wanted = model[shown].current + if is_undo { -1 } else { 1 }
        if 0 <= wanted < model[shown].texts.size {
          model[shown].current = wanted
          retraced += 1
        }

        is_behind = false
      }
      9..=10 => {
        shown = (shown + 1 + dice.below(2)) % 3
        go_to(tab, three_hills[shown].title)
        is_behind = false
      }
      else => {
        // Another tab replants any of the hills, and word of that may not arrive.
        model[dice.below(3)] = Versions { texts: ["I{step / 6 % 2 + 1}:hive,K{step % 6 + 1}:left"] }
        is_behind = dice.below(2) == 0
        store_plantings(tab, save_of(model), is_heard: not is_behind)
      }
    }

    expect (step, saved_plantings(tab)) == (step, save_of(model))
    if is_behind { continue }
    Versions { texts, current } = model[shown]
    expect (step, tab.is_enabled("Undo"), tab.is_enabled("Redo"))
      == (step, current > 0, current < texts.size - 1)
  }

  expect retraced >= 8
}
