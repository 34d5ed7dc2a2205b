import random
import test_tabs { BrowserTab, css, open_tab }
import ./helpers/clicks {
  bottle, change_hill, click_plot, copy_hill, dig_up_if_asked, finish_year, flip_hill, go_to,
  go_to_place, labels_in_cellar, link_from, plant, plant_all, replant,
}
import ./helpers/openings { open_mill, open_on, open_with, open_won_mill }
import ./helpers/readings { all_pieces, can_share, heading, known_gold, piece_on, planted_plots }
import ./helpers/samples { crowded_ground, flipped_mill, planted_mill, sisters_orchard }
import ./helpers/stored {
  StoredHill, mill_named, saved_hills, saves, store_hills, store_plantings, stored_hill,
}
import ./rules/drafts { Draft }
import ./rules/helpers { lopsided_gold, mill_draft, mills_orchard, odd_draft }

with test_tabs

test "a won hill is flipped with its planting and its gold, in every tab, and flipped back" {
  set_time_limit(180s)
  tab = open_won_mill()
  other = open_tab("/")
  flip_hill(tab)
  expect tab.count(css("dialog")) == 0
  for (each_tab, reloads) in [(tab, false), (other, false), (tab, true)] {
    if reloads { each_tab.reload() }
    expect all_pieces(each_tab) == flipped_mill
      and each_tab.texts(css(".press-tag")) == ["Bitter 16"]
    expect heading(each_tab) == "Mill Bank, Hill 9 of 9, gold"
    expect known_gold(each_tab) == "Gold can be won with 3 pieces." and can_share(each_tab)
    expect each_tab.is_disabled("Undo")
  }

  expect all_pieces(open_tab(link_from(tab, "Copy link"), browser: "friend")) == flipped_mill
  flip_hill(tab)
  for each_tab in [tab, other] {
    expect all_pieces(each_tab) == planted_mill
      and heading(each_tab) == "Mill Bank, Hill 9 of 9, gold"
  }
}

test "a blue ribbon stays blue, and its hill still can't be shared" {
  set_time_limit(120s)
  tab = open_mill()
  plant(tab, "Hive", "D1")
  plant(tab, "Left hedge", "E3")
  bottle(tab)
  flip_hill(tab)
  expect piece_on(tab, "H1") == "Hive" and piece_on(tab, "G3") == "Right hedge"
  expect tab.texts(css(".press-tag")) == ["Bitter 8"]
  expect tab.texts(css(".grass-tag")) == ["8 lost"] and tab.count(css("#lost-I6")) == 1
  expect heading(tab) == "Mill Bank, Hill 9 of 9, blue" and not can_share(tab)
}

test "an old bottle still means the hill as it was" {
  set_time_limit(120s)
  tab = open_won_mill()
  [label] = labels_in_cellar(tab) else panic("there isn't just one bottle")
  expect label.contains("8 Dawn Blush from C1") and label.contains("8 Rusty Monk from E1")
  expect label.contains("pressed at D5")
  flip_hill(tab)
  expect labels_in_cellar(tab) == [label]
  replant(tab)
  expect heading(tab) == "Mill Bank, Hill 10 of 10" and all_pieces(tab) == planted_mill
  go_to_place(tab, 9)
  expect heading(tab) == "Mill Bank, Hill 9 of 10, gold" and all_pieces(tab) == flipped_mill
}

test "a friend's hill is flipped and shared on, and the old link still means it as it was" {
  set_time_limit(180s)
  first_link = link_from(open_won_mill(), "Share this hill")
  friend = open_tab(first_link, browser: "friend")
  flip_hill(friend)
  bare = "G1 Rusty Monk, H5 Press, I1 Dawn Blush, I6 Long grass"
  third = open_tab(link_from(friend, "Share this hill"), browser: "third")
  for tab in [friend, third] {
    expect all_pieces(tab) == bare and heading(tab) == "Mill Bank, Hill 9 of 9"
    expect known_gold(tab) == "Gold can be won with 3 pieces."
  }

  friend.visit(first_link)
  expect heading(friend) == "Mill Bank, Hill 10 of 10" and piece_on(friend, "D5") == "Press"
}

test "an original offers no flip, and its copy flips without it" {
  set_time_limit(180s)
  tab = open_tab("/?visit=two_sisters")
  expect tab.count(css("button", text: "Flip this hill")) == 0
  copy_hill(tab)
  plant_all(tab, sisters_orchard)
  finish_year(tab)
  expect tab.texts(css(".from-I7 .customer")) == ["Sold to Rose"]
  tab.click("Back to the hill")
  flip_hill(tab)
  expect all_pieces(tab)
    == "B3 Boulder, C7 Press, D6 Left hedge, E6 Left hedge, E7 Long grass, F1 Dawn Blush, "
      + "F2 Left hedge, F3 Rusty Monk, F5 Right hedge, F6 Long grass, F7 Long grass, G3 Hive, "
      + "G6 Right hedge, G7 Long grass, H6 Right hedge, I7 Press, J2 Boulder"
  finish_year(tab)
  expect tab.texts(css(".verdict")) == ["Every order filled. A gold ribbon!"]
  expect tab.texts(css(".from-C7 .customer")) == ["Sold to Rose"]
  expect tab.texts(css(".from-I7 .customer")) == ["Sold to Briar"]
  tab.visit("/?visit=two_sisters")
  expect heading(tab) == "The Two Sisters, Hill 4 of 9"
  expect ["B2", "J3", "B3"].map(it => piece_on(tab, it)) == ["Boulder", "Boulder", "Open grass"]
}

test "the guide mentions a flip" {
  tab = open_tab("/")
  tab.click("How to play")
  expect tab.has_text(css("dialog"), "“Flip this hill” mirrors a made hill")
}

test "a flip that would cost a win says why, and changes nothing" {
  set_time_limit(120s)
  tab = open_on(odd_draft(), won_with: lopsided_gold)
  click_plot(tab, "A1")
  friend = open_tab(link_from(tab, "Share this hill"), browser: "friend")
  click_plot(friend, "A1")
  for (each_tab, why) in [
    (tab, "the orchard that won its ribbon wouldn't win the same one"),
    (friend, "its known gold wouldn't win gold"),
  ] {
    before = (saves(each_tab), all_pieces(each_tab), heading(each_tab))
    flip_hill(each_tab)
    expect each_tab.is_visible(
      "This hill can't be flipped. An odd apple always bounces left, so in a mirror {why}."
    )
    expect (saves(each_tab), all_pieces(each_tab), heading(each_tab)) == before
    expect each_tab.is_enabled("Undo") and can_share(each_tab)
  }
}

test "a flip empties only its own hill's Undo and Redo, even if nothing moves" {
  set_time_limit(120s)
  (plot, is_by_other_tab) = (each("F2", "A2"), each(true, false))
  tab = open_with([stored_hill("a", Draft { ..mill_draft(), ground: "F5:press" })])
  click_plot(tab, "A1")
  go_to(tab, "Mill Bank")
  click_plot(tab, plot)
  plant(tab, "Left hedge", "B1")
  tab.click("Undo")
  expect tab.is_enabled("Undo") and tab.is_enabled("Redo")
  if is_by_other_tab { flip_hill(open_tab("/")) } else { flip_hill(tab) }
  expect tab.is_disabled("Undo") and tab.is_disabled("Redo")
  expect piece_on(tab, plot.replace("A", "K")) == "Hive"
  go_to(tab, "Home Farm")
  expect tab.is_enabled("Undo")
}

test "a flipped hill is planted, undone and changed as it's shown" {
  set_time_limit(120s)
  tab = open_won_mill()
  flip_hill(tab)
  plant(tab, "Left hedge", "A1")
  tab.click("Undo")
  expect all_pieces(tab) == flipped_mill
  tab.click("Redo")
  change_hill(tab, () => plant(tab, "Boulder", "I3"))
  expect tab.is_visible("Dig up I3?")
  tab.click("Dig up and save")
  tab.reload()
  expect all_pieces(tab) == "A1 Left hedge, {flipped_mill.replace("I3 Left hedge", "I3 Boulder")}"
}

test "a flip starts from what another tab has saved, though word of it hasn't come" {
  set_time_limit(120s)
  tab = open_won_mill()
  store_hills(tab, [mill_named("a", "Weir Bank")], is_heard: false)
  store_plantings(tab, [("made/a", "A1:left")], is_heard: false)
  flip_hill(tab)
  expect heading(tab) == "Weir Bank, Hill 9 of 9"
  expect all_pieces(tab) == "G1 Rusty Monk, H5 Press, I1 Dawn Blush, I6 Long grass, K1 Right hedge"

  store_hills(tab, [], is_heard: false)
  before = saves(tab)
  flip_hill(tab)
  expect tab.is_visible("Another tab has deleted that hill.") and saves(tab) == before
  expect heading(tab) == "Home Farm, Hill 1 of 8" and piece_on(tab, "C2") == "Dawn Blush"
}

test "a flip calls off a year in one tab, and shows in the maker of another" {
  set_time_limit(120s)
  tab = open_won_mill()
  (playing, making) = (open_tab("/"), open_tab("/"))
  making.click("Change this hill")
  making.type("Name", "Weir Bank")
  playing.click("Run the year")
  flip_hill(tab)
  expect playing.is_visible("Run the year") and piece_on(making, "H5") == "Press"
  making.click("Save")
  expect heading(tab) == "Weir Bank, Hill 9 of 9, gold" and all_pieces(tab) == flipped_mill
}

test "a hill with every plot taken is flipped, and flipped back" {
  set_time_limit(120s)
  tab = open_on(Draft { ..mill_draft(), ground: crowded_ground() })
  before = (all_pieces(tab), tab.texts(css(".press-tag")))
  flip_hill(tab)
  expect ["A2", "B2", "J2", "K2"].map(it => piece_on(tab, it))
    == ["Hive", "Rusty Monk", "Hive", "Rusty Monk"]
  flip_hill(tab)
  expect (all_pieces(tab), tab.texts(css(".press-tag"))) == before
}

test "a flip in another tab flips the ground that's being changed, with its changes" {
  set_time_limit(180s)
  (boulder, flips, image) = each(("K7", 1, "A7"), ("H1", 1, "D1"), ("K7", 2, "K7"))
  tab = open_won_mill()
  making = open_tab("/")
  making.click("Change this hill")
  plant(making, "Boulder", boulder)
  for _ in 0..flips { flip_hill(tab) }
  (ground, whole) = if flips == 1 {
    (
      "{image} Boulder, G1 Rusty Monk, H5 Press, I1 Dawn Blush, I6 Long grass",
      "{image} Boulder, {flipped_mill}",
    )
  } else {
    (
      "C1 Dawn Blush, C6 Long grass, D5 Press, E1 Rusty Monk, K7 Boulder",
      "{planted_mill}, K7 Boulder",
    )
  }

  expect all_pieces(making) == ground and making.is_disabled("Undo")
  making.click("Save")
  expect making.count(css("dialog")) == 0
  for each_tab in [tab, making] {
    expect all_pieces(each_tab) == whole and each_tab.texts(css(".press-tag")) == ["Bitter 16"]
    expect heading(each_tab) == "Mill Bank, Hill 9 of 9"
  }
}

// Puts up to two hedges on the ground, or their mirror images.
fn change_at_random(tab: BrowserTab, seed: Int, is_mirrored: Bool) {
  var dice = random.new(seed)
  for _ in 0..seed % 3 {
    (column, row, is_left) = (dice.below(11), 1 + dice.below(3), dice.below(2) == 0)
    name = "{Char(u8(if is_mirrored { 10 - column } else { column }) + 'A')}{row}"
    if piece_on(tab, name) != "Open grass" { tab.right_click(css("#plot-{name}")) }
    plant(tab, if is_left != is_mirrored { "Left hedge" } else { "Right hedge" }, name)
  }
}

fn save_change(tab: BrowserTab) {
  tab.click("Save")
  dig_up_if_asked(tab)
}

fn start_from(tab: BrowserTab, hill: StoredHill) {
  store_hills(tab, [hill])
  store_plantings(tab, [("made/a", mills_orchard)])
}

test "flips in the middle of a change, heard of or not, end as they would have after it" {
  set_time_limit(300s)
  (flips, is_heard) = (each(1, 2), each(true, false))
  tab = open_mill()

  // A flip leaves no mark on the second of these.
  for seed, ground in [mill_draft().ground, "F5:press"].flat_map(it => [it, it, it]) {
    start = stored_hill("a", Draft { ..mill_draft(), ground })
    start_from(tab, start)
    for _ in 0..flips { flip_hill(tab) }
    flipped = saved_hills(tab)

    start_from(tab, start)
    tab.click("Change this hill")
    for part in [seed, seed * 2] { change_at_random(tab, part, false) }
    save_change(tab)
    for _ in 0..flips { flip_hill(tab) }
    expected = saves(tab)

    start_from(tab, start)
    tab.click("Change this hill")
    change_at_random(tab, seed, false)
    plant(tab, "Boulder", "F7")
    tab.click("Undo")
    store_hills(tab, flipped, is_heard: is_heard)
    if is_heard { expect tab.is_disabled("Undo") and tab.is_disabled("Redo") }
    change_at_random(tab, seed * 2, is_heard and flips == 1)
    save_change(tab)
    expect (seed, saves(tab)) == (seed, expected)
  }
}

test "a new hill or a copy that isn't saved yet doesn't follow a flip" {
  set_time_limit(120s)
  tab = open_won_mill()
  making = open_tab("/")
  making.click(each("Make a hill", "Copy this hill"))
  plant(making, "Boulder", "K7")
  before = all_pieces(making)
  flip_hill(tab)
  expect all_pieces(making) == before and making.is_enabled("Undo")
}

test "a flip alone leaves nothing unsaved in the maker, and costs no ribbon" {
  set_time_limit(120s)
  tab = open_won_mill()
  making = open_tab("/")
  making.click("Change this hill")
  flip_hill(tab)
  making.click(each("Cancel", "Save"))
  expect making.count(css("dialog")) == 0 and heading(making) == "Mill Bank, Hill 9 of 9, gold"
}

test "a flip and a change that the maker hasn't heard of both outlast its new name" {
  set_time_limit(120s)
  tab = open_won_mill()
  tab.click("Change this hill")
  tab.type("Name", "Weir Bank")

  // The other tab acts in a browser of its own, so that no word of it arrives.
  other = open_tab("/", browser: "other")
  store_hills(other, saved_hills(tab))
  go_to(other, "Mill Bank")
  flip_hill(other)
  change_hill(other, () => plant(other, "Boulder", "A7"))
  store_hills(tab, saved_hills(other), is_heard: false)

  tab.click("Save")
  expect heading(tab) == "Weir Bank, Hill 9 of 9" and planted_plots(tab) == "G3 H1 I3"
  expect all_pieces(tab) == "A7 Boulder, {flipped_mill}"
}

test "a flip behind the question of what to dig up has it asked again, of the mirror's plot" {
  set_time_limit(120s)
  tab = open_won_mill()
  making = open_tab("/")
  change_hill(making, () => plant(making, "Boulder", "C3"))
  expect making.is_visible("Dig up C3?")
  flip_hill(tab)
  making.click("Dig up and save")
  expect making.is_visible("Dig up I3?")
  making.click("Dig up and save")
  for each_tab in [tab, making] {
    expect all_pieces(each_tab) == flipped_mill.replace("I3 Left hedge", "I3 Boulder")
    expect planted_plots(each_tab) == "G3 H1"
  }
}

test "a win on a flipped hill can stop it from being flipped back" {
  set_time_limit(120s)
  tab = open_on(odd_draft())
  flip_hill(tab)
  plant_all(tab, [("E1", "Hive"), ("H3", "Hive"), ("G4", "Press")])
  bottle(tab)
  expect heading(tab) == "Odd Bank, Hill 9 of 9, gold"
  flip_hill(tab)
  expect tab.has_text(css(".toast"), "the orchard that won its ribbon wouldn't win the same one")
  expect planted_plots(tab) == "E1 G4 H3"
}
