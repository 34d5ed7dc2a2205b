import test_tabs { BrowserTab, css, open_blank_tab, open_tab }
import ./helpers/clicks { click_plot }
import ./helpers/readings { piece_on }
import ./helpers/stored { saved_plantings, store_plantings }

with test_tabs

fn point_to(tab: BrowserTab, name: Str) { tab.point_at(css("#plot-{name}"), 40.0, 32.0) }

fn carry(tab: BrowserTab, from: Str, to: Str) {
  point_to(tab, from)
  tab.pointer_down()
  point_to(tab, to)
}

test "a dragged piece moves in one step, and nothing is planted where it was" {
  tab = open_tab("/")
  carry(tab, "J3", "F1")
  expect tab.count(css(".preview .is-frost_nip")) == 1
  tab.pointer_up()
  expect piece_on(tab, "F1") == "Frost Nip" and piece_on(tab, "J3") == "Open grass"
  expect tab.texts(css("#crop-F1")) == ["4"]
  tab.click("Undo")
  expect piece_on(tab, "J3") == "Frost Nip" and tab.is_disabled("Undo")
  click_plot(tab, "A1")
  expect piece_on(tab, "A1") == "Hive"
}

test "a drag changes nothing if it ends on a taken plot, in the sky or where it began" {
  tab = open_tab("/")
  carry(tab, "E5", "D3")
  tab.pointer_up()
  expect tab.is_visible("That plot is taken.")

  carry(tab, "E5", "E6")
  tab.point_at(css(".scene"), 440.0, 70.0)
  tab.pointer_up()

  carry(tab, "E5", "E6")
  point_to(tab, "E5")
  tab.pointer_up()
  expect piece_on(tab, "E5") == "Right hedge" and tab.is_disabled("Undo")
}

test "a drag from a boulder or from open grass moves nothing, and plants nothing" {
  tab = open_tab("/")
  for from in ["A1", "D3"] {
    carry(tab, from, "A2")
    tab.pointer_up()
    expect tab.is_visible("That was here before you, and it's staying.") == (from == "D3")
  }

  expect piece_on(tab, "D3") == "Boulder" and tab.is_disabled("Undo")
}

test "a drag is dropped if another tab changes the hill meanwhile" {
  tab = open_tab("/")
  carry(tab, "E5", "E6")
  store_plantings(tab, [("home_farm", "E5:press")])
  tab.pointer_up()
  expect piece_on(tab, "E5") == "Press" and piece_on(tab, "E6") == "Open grass"
}

test "Escape calls off a drag that hasn't left its plot yet, and the hedge isn't turned" {
  tab = open_tab("/")
  point_to(tab, "E5")
  tab.pointer_down()
  tab.press("escape")
  point_to(tab, "E6")
  tab.pointer_up()
  expect piece_on(tab, "E5") == "Right hedge" and tab.is_disabled("Undo")
}

type Interruption = escape | undo | another_tab

test "whenever a drag is called off, and wherever it's let go, it changes nothing" {
  set_time_limit(120s)
  (interruption, tool) = (each(Interruption.all), each("Hive", "Dig up"))
  tab = open_tab("/")
  tab.click(tool)
  for (called_off_at, let_go_at) in [("E5", "E5"), ("E5", "E6"), ("E6", "E5"), ("E6", "E6")] {
    store_plantings(tab, [("home_farm", "A1:hive,E5:right")])
    tab.right_click(css("#plot-A1"))
    carry(tab, "E5", called_off_at)
    match interruption {
      :escape => tab.press("escape")
      :undo => tab.press("ctrl+z")
      :another_tab => store_plantings(tab, [("home_farm", "E5:left")])
    }

    saved = saved_plantings(tab)
    point_to(tab, let_go_at)
    tab.pointer_up()
    expect saved_plantings(tab) == saved

    // The next click works as usual.
    click_plot(tab, "E5")
    expect saved_plantings(tab) != saved
  }
}

test "a finger can drag a piece, and then tap to plant" {
  tab = open_blank_tab()
  tab.add_touch_screen()
  tab.visit("/")
  tab.finger_down(css("#plot-J3"), 40.0, 32.0)
  tab.finger_move(css("#plot-J2"), 40.0, 32.0)
  tab.finger_move(css("#plot-J1"), 40.0, 32.0)
  tab.finger_up()
  tab.tap(css("#plot-A1"))
  expect ["J3", "J1", "A1"].map(name => piece_on(tab, name)) == ["Open grass", "Frost Nip", "Hive"]
}

// Voice control can click with no pointer, and a finger's drag ends with no click.
test "a click that no pointer made still plants after a finger's drag" {
  tab = open_tab("/")
  tab.finger_down(css("#plot-J3"), 40.0, 32.0)
  tab.finger_move(css("#plot-J1"), 40.0, 32.0)
  tab.finger_up()
  tab.fire_event(css("#plot-A1"), "click")
  expect ["J1", "A1"].map(name => piece_on(tab, name)) == ["Frost Nip", "Hive"]
}

test "a second finger's piece doesn't jump to where the first finger is" {
  tab = open_tab("/")
  tab.finger_down(css("#plot-J3"), 40.0, 32.0)
  tab.finger_down(css("#plot-C2"), 40.0, 32.0, finger: 2)
  tab.finger_move(css("#plot-J1"), 40.0, 32.0)
  tab.finger_up(finger: 2)
  tab.finger_up()
  expect piece_on(tab, "C2") == "Dawn Blush"
}

test "a pinch changes nothing, wherever its fingers land and whichever lifts first" {
  set_time_limit(120s)
  tab = open_tab("/")

  // These are a tree, another tree, open grass and the sky, and where a finger on each slides to.
  spots = [
    (770.0, 380.0, 760.0, 230.0),
    (285.0, 260.0, 190.0, 385.0),
    (500.0, 445.0, 500.0, 600.0),
    (440.0, 70.0, 500.0, 210.0),
  ]
  lifts = each([1, 2], [2, 1])
  for first in spots {
    for second in spots.filter(spot => spot != first) {
      for i, (x, y, _, _) in [first, second] { tab.finger_down(css(".scene"), x, y, finger: i + 1) }
      for i, (_, _, x, y) in [first, second] { tab.finger_move(css(".scene"), x, y, finger: i + 1) }
      for finger in lifts { tab.finger_up(finger: finger) }
      expect tab.is_disabled("Undo")
    }
  }

  // One finger alone does move the tree.
  tab.finger_down(css(".scene"), spots[0].0, spots[0].1)
  tab.finger_move(css(".scene"), spots[0].2, spots[0].3)
  tab.finger_up()
  expect ["J3", "J1"].map(name => piece_on(tab, name)) == ["Open grass", "Frost Nip"]
}
