// A browser that has no room for a save.
import random
import test_tabs { BrowserTab, css, open_tab, wait }
import ./helpers/clicks {
  change_hill, click_plot, copy_hill, delete_hill, dig_up_if_asked, flip_hill, go_to, plant, retype,
  win_mill,
}
import ./helpers/openings { open_won_mill }
import ./helpers/readings { all_pieces, heading, piece_on, planted_plots }
import ./helpers/samples { flipped_mill, planted_mill }
import ./helpers/stored {
  mill_named, saved_hills, saved_plantings, saves, store_hills, store_old_list, store_plantings,
}
import ./rules/helpers { mills_orchard }

with test_tabs

test "the game goes on when the browser has no room to save it, and is saved once it has" {
  tab = open_tab("/")
  tab.set_storage_full(true)
  click_plot(tab, "A1")
  click_plot(tab, "A2")
  expect piece_on(tab, "A1") == "Hive" and piece_on(tab, "A2") == "Hive"
  go_to(tab, "Boulder Brow")
  tab.set_storage_full(false)
  click_plot(tab, "A1")
  tab.reload()
  go_to(tab, "Home Farm")
  expect piece_on(tab, "A1") == "Hive" and piece_on(tab, "A2") == "Hive"
}

test "the page says that it couldn't save for as long as that's so, and can try again" {
  failure = "Your changes couldn't be saved on this device."
  tab = open_tab("/")
  tab.set_storage_full(true)
  click_plot(tab, "A1")
  click_plot(tab, "A2")
  tab.click("Try again")
  wait(1m)
  expect tab.count(css(".toast")) == 1 and tab.is_visible(failure)
  tab.set_storage_full(false)
  tab.click("Try again")
  wait(1s)
  expect not tab.is_visible(failure)
  tab.reload()
  expect piece_on(tab, "A1") == "Hive" and piece_on(tab, "A2") == "Hive"
}

test "a change that couldn't be saved costs none of the pieces that were" {
  set_time_limit(120s)
  is_of_shed = each(true, false)
  tab = open_won_mill()
  tab.set_storage_full(true)
  tab.click("Change this hill")
  if is_of_shed { tab.type("Hedges in the shed", "4") } else { tab.right_click(css("#plot-C6")) }
  tab.click("Save")
  expect tab.is_visible("Your changes couldn't be saved on this device.")

  tab.set_storage_full(false)
  hedges = if is_of_shed { "A1 A2" } else { "C6" }
  for name in hedges.split(' ') { plant(tab, "Left hedge", name) }
  tab.reload()
  expect planted_plots(tab) == if is_of_shed { "A1 A2 C3 D1 E3" } else { "C3 C6 D1 E3" }
  expect tab.texts(css(".press-tag")) == ["Bitter 16"] and heading(tab) == "Mill Bank, Hill 9 of 9"
}

test "a flip that the browser has no room to save never parts the planting from its ground" {
  set_time_limit(120s)
  has_room_again = each(true, false)
  tab = open_won_mill()
  tab.set_storage_full(true)
  flip_hill(tab)
  expect all_pieces(tab) == flipped_mill
  tab.set_storage_full(not has_room_again)
  plant(tab, "Left hedge", "A1")
  tab.reload()
  expect all_pieces(tab)
    == if has_room_again { "A1 Left hedge, {flipped_mill}" } else { planted_mill }
}

type Step = plant | dig_up | change_shed | change_ground | flip | undo

// Both sides of the hill, so that a flip keeps to them.
const watched = ["A1", "K1", "C3", "I3", "C6", "I6", "D1", "H1", "E3", "G3", "D5", "H5"]

fn take_step(tab: BrowserTab, step: Step, name: Str, hedges: Int) {
  match step {
    :plant => if piece_on(tab, name) == "Open grass" { click_plot(tab, name) }
    :dig_up => if tab.count(css("#plot-{name}.movable")) == 1 {
      tab.right_click(css("#plot-{name}"))
    }
    :flip => flip_hill(tab)
    :undo => tab.press("ctrl+z")
    :change_shed => retype(tab, [("Hedges in the shed", "{hedges}")])
    :change_ground => change_hill(tab, () => alter_plot(tab, name))
  }

  if step is :change_shed | :change_ground { dig_up_if_asked(tab) }
}

// It gets a boulder if it's open, and is dug up if it isn't.
fn alter_plot(tab: BrowserTab, name: Str) {
  if piece_on(tab, name) == "Open grass" {
    plant(tab, "Boulder", name)
  } else {
    tab.right_click(css("#plot-{name}"))
  }
}

// The hill's ground, planting and shed.
fn view_of(tab: BrowserTab) -> Text {
  (watched.map(name => piece_on(tab, name)) + tab.texts(css(".shed"))).join(", ")
}

test "however room comes and goes, what's saved is the hill as it was when last there was room" {
  set_time_limit(300s)
  var dice = random.new(each(1, 2)), is_full = false, recoveries = 0
  tab = open_won_mill()

  // This tab only looks, so it shows what a reload would.
  onlooker = open_tab("/")
  var expected = view_of(tab)
  for turn in 0..50 {
    if dice.below(3) == 0 {
      is_full = not is_full
      tab.set_storage_full(is_full)
    }

    tab.press("l")
    before = view_of(tab)
    step = Step.all[dice.below(Step.all.size)]
    take_step(tab, step, watched[dice.below(watched.size)], 1 + dice.below(6))
    after = view_of(tab)
    if after == before { continue }
    if not is_full {
      if before != expected { recoveries += 1 }
      expected = after
    }

    expect (turn, step, view_of(onlooker)) == (turn, step, expected)
  }

  expect recoveries >= 3
}

// This is Chromium's limit, in characters.
const quota = 5 * 1024 * 1024

test "where there's room for the planting but not for the changed hill, neither is saved" {
  set_time_limit(120s)
  tab = open_won_mill()
  used = saves(tab).map((key, text) => key.size + text.size).sum()
  tab.store(:local, "x", "x".repeat(quota - used - 300))
  retype(tab, [("Story", "🍏".repeat(200)), ("Hedges in the shed", "4")])
  for name in ["A1", "A2"] { plant(tab, "Left hedge", name) }
  expect tab.is_visible("Your changes couldn't be saved on this device.")

  // That doesn't hold up another hill.
  go_to(tab, "Boulder Brow")
  click_plot(tab, "A1")
  tab.reload()
  expect planted_plots(tab) == "A1"
  go_to(tab, "Mill Bank")
  expect heading(tab) == "Mill Bank, Hill 9 of 9, gold" and planted_plots(tab) == "C3 D1 E3"
}

test "another tab's save takes the place of a change that failed, and of all that rested on it" {
  set_time_limit(120s)
  (part, is_heard) = (each("hill", "planting"), each(true, false))
  tab = open_won_mill()
  tab.set_storage_full(true)
  retype(tab, [("Hedges in the shed", "4")])
  for name in ["A1", "A2"] { plant(tab, "Left hedge", name) }
  tab.set_storage_full(false)
  if part == "hill" {
    store_hills(tab, [mill_named("a", "Weir Bank")], is_heard: is_heard)
  } else {
    store_plantings(tab, [("made/a", "{mills_orchard},K1:left")], is_heard: is_heard)
  }

  click_plot(tab, "C3")
  tab.reload()
  expect planted_plots(tab) == if part == "hill" { "C3 D1 E3" } else { "C3 D1 E3 K1" }
  tab.click("Change this hill")
  expect tab.value("Hedges in the shed") == "3"
}

// It takes room to hide a hill of the old list.
test "a hill whose deletion couldn't be saved comes back with its planting" {
  set_time_limit(120s)
  tab = open_tab("/")
  store_old_list(tab, [mill_named("a", "Mill Bank")])
  win_mill(tab)
  tab.set_storage_full(true)
  delete_hill(tab)
  expect tab.is_visible("Your changes couldn't be saved on this device.")
  tab.reload()
  expect heading(tab) == "Mill Bank, Hill 9 of 9, gold" and planted_plots(tab) == "C3 D1 E3"
}

test "a hill can be deleted to make room, though a change to it is waiting for some" {
  set_time_limit(120s)
  tab = open_won_mill()
  tab.set_storage_full(true)
  retype(tab, [("Hedges in the shed", "4")])
  plant(tab, "Left hedge", "A1")
  delete_hill(tab)
  expect saved_hills(tab).is_empty() and saved_plantings(tab).is_empty()
}

test "a hill that's made, planted and flipped with no room is saved whole once there's some" {
  set_time_limit(120s)
  tab = open_won_mill()
  tab.set_storage_full(true)
  copy_hill(tab, name: "Weir Bank")
  plant(tab, "Hive", "D1")
  flip_hill(tab)

  tab.set_storage_full(false)
  tab.click("Try again")
  tab.reload()
  go_to(tab, "Weir Bank")
  expect heading(tab) == "Weir Bank, Hill 10 of 10"
  expect piece_on(tab, "H5") == "Press" and planted_plots(tab) == "H1"
  go_to(tab, "Mill Bank")
  expect heading(tab) == "Mill Bank, Hill 9 of 10, gold" and planted_plots(tab) == "C3 D1 E3"
}
