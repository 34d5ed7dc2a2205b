import test_tabs { css, open_tab }
import ./helpers/clicks { clear_hill, click_plot, plant }
import ./helpers/readings { piece_on }

with test_tabs

test "a sapling goes from the shed to the hill, and the spade brings it back" {
  tab = open_tab("/")
  plant(tab, "Crowheart", "F1")
  expect tab.count(css("#piece-F1 .is-crowheart")) == 1
  expect tab.texts(css("#stock-crowheart")) == ["×4"]
  plant(tab, "Dig up", "F1")
  expect piece_on(tab, "F1") == "Open grass"
  expect tab.texts(css("#stock-crowheart")) == ["×5"]
}

test "a second click turns a hedge, and leaves any other piece alone" {
  tab = open_tab("/")
  plant(tab, "Left hedge", "B2")
  click_plot(tab, "B2")
  click_plot(tab, "C2")
  expect piece_on(tab, "B2") == "Right hedge" and piece_on(tab, "C2") == "Dawn Blush"
  expect tab.texts(css("#stock-hedge")) == ["×19 shared"]
}

test "each hedge's button names its side, and the two draw on one count" {
  tab = open_tab("/")
  expect tab.texts(css(".hedges > *")) == ["Left hedge", "Right hedge", "×20 shared"]
  plant(tab, "Left hedge", "B2")
  plant(tab, "Right hedge", "B3")
  expect tab.texts(css(".hedges .stock")) == ["×18 shared"]
}

test "the page says why it won't plant a fifth press, or dig up a boulder" {
  tab = open_tab("/")
  for name in ["A1", "A2", "A3"] { plant(tab, "Press", name) }
  expect piece_on(tab, "A3") == "Open grass"
  expect tab.has_text(css(".field-note"), "Press: none left in the shed.")
  expect tab.is_visible("There are no more of those in the shed. Move one, or dig one up.")
  plant(tab, "Dig up", "D3")
  expect piece_on(tab, "D3") == "Boulder"
  expect tab.is_visible("That was here before you, and it's staying.")
}

test "clearing the hill can be undone and redone, and a click that did nothing is no step" {
  tab = open_tab("/")
  click_plot(tab, "C2")
  expect tab.is_disabled("Undo")
  clear_hill(tab)
  expect piece_on(tab, "C2") == "Open grass" and piece_on(tab, "D3") == "Boulder"
  tab.click("Undo")
  expect piece_on(tab, "C2") == "Dawn Blush"
  tab.click("Redo")
  expect piece_on(tab, "C2") == "Open grass"
}

test "the calendar marks each variety's blossom weeks" {
  tab = open_tab("/")
  marks =
    [1, 2, 3, 4, 5, 6].map(week => tab.count(css(".shed .is-honey_bell .blooms:nth-child({week})")))
  expect marks == [0, 0, 1, 1, 1, 0]
}

test "a right click digs up a piece, whatever is in hand" {
  tab = open_tab("/")
  tab.right_click(css("#plot-C2"))
  expect piece_on(tab, "C2") == "Open grass"
}
