import test_tabs { BrowserTab, css, open_blank_tab, open_tab }
import ./helpers/clicks {
  bottle, click_plot, copy_hill, finish_year, go_to, plant, plant_all, plant_sisters_orchard,
  type_all,
}
import ./helpers/openings { open_on }
import ./helpers/readings {
  can_share, heading, known_gold, no_known_gold, piece_on, sisters_pieces,
}
import ./helpers/samples { crowded_ground, sisters_orchard }
import ./helpers/stored { saved_hills, saved_plantings, store_hills, stored_hill }
import ./rules/drafts { DraftOrder }
import ./rules/hills { Original }

with test_tabs

fn make_mill_bank(tab: BrowserTab) {
  tab.click("Make a hill")
  plant_all(tab, [
    ("C1", "Dawn Blush"), ("E1", "Rusty Monk"), ("D5", "Press"), ("C6", "Long grass"),
  ])
  type_all(tab, [
    ("Name", " Mill Bank "),
    ("Hives in the shed", "1"),
    ("Hedges in the shed", "3"),
    ("Customer of order 1", "The miller"),
    ("Taste of order 1", "Bitter"),
    ("Apples of order 1", "8"),
  ])
  tab.click("Save")
}

test "Mill Bank is made, and its known gold is the fewest pieces that have won in a year" {
  set_time_limit(180s)
  tab = open_tab("/")
  make_mill_bank(tab)
  tab.reload()
  expect heading(tab) == "Mill Bank, Hill 9 of 9" and known_gold(tab) == no_known_gold
  expect not can_share(tab)
  plant(tab, "Dig up", "C1")
  expect piece_on(tab, "C1") == "Dawn Blush"

  plant(tab, "Hive", "D1")
  plant(tab, "Left hedge", "E3")
  finish_year(tab)
  expect tab.texts(css(".tally")) == ["16 apples fell: 8 pressed, and 8 left in the grass."]
  tab.click("Back to the hill")
  expect tab.texts(css("#lost-C6")) == ["8 lost"] and heading(tab) == "Mill Bank, Hill 9 of 9, blue"
  expect not can_share(tab)

  click_plot(tab, "K1")
  plant(tab, "Right hedge", "C3")
  expect known_gold(tab) == no_known_gold
  expect not can_share(tab)
  finish_year(tab)
  expect tab.texts(css(".customer, .total")) == ["Sold to The miller", "16 apples, pressed at D5"]
  tab.click("Back to the hill")
  expect heading(tab) == "Mill Bank, Hill 9 of 9, gold"
  expect known_gold(tab) == "Gold can be won with 4 pieces." and can_share(tab)

  plant(tab, "Dig up", "K1")
  bottle(tab)
  expect known_gold(tab) == "Gold can be won with 3 pieces."
  plant(tab, "Left hedge", "K1")
  bottle(tab)
  expect known_gold(tab) == "Gold can be won with 3 pieces."
}

// Save has to refuse, with just this fault beside the field, and to leave the focus there.
fn expect_refusal(tab: BrowserTab, field: Str, why: Str) {
  tab.click("Save")
  expect tab.texts(css(".fault")) == [why] and tab.is_focused(field)
  expect tab.attribute(field, "aria-describedby") == tab.attribute(css(".fault"), "id")
  expect saved_hills(tab).is_empty()
}

test "a copy of The Two Sisters is held to the limits, and can sell two bottles to Rose" {
  set_time_limit(180s)
  tab = open_tab("/")
  plant_sisters_orchard(tab)
  bottle(tab)
  tab.click("Copy this hill")
  expect sisters_pieces(tab) == 0
  for (field, typed, why) in [
    ("Name", "   ", "A name has 1 to 40 characters."),
    ("Name", "a".repeat(41), "A name has 1 to 40 characters."),
    ("Story", "a".repeat(201), "A story has up to 200 characters."),
    ("Hedges in the shed", "31", "The shed holds 0 to 30."),
    ("Frost Nip in the shed", "10", "The shed holds 0 to 9."),
    ("Apples of order 1", "0", "Order 1 to 500 apples."),
    ("Customer of order 2", "", "A customer has 1 to 30 characters."),
  ] {
    before = tab.value(field)
    tab.type(field, typed)
    expect_refusal(tab, field, why)
    tab.type(field, before)
  }

  for _ in 0..2 { tab.click("Remove order 1") }
  expect_refusal(tab, "Add an order", "A hill needs at least one order.")
  for number in 1..=2 {
    tab.click("Add an order")
    tab.type("Customer of order {number}", "Rose")
    tab.type("Taste of order {number}", "Sweet")
    tab.type("Apples of order {number}", "8")
    tab.type("Wish of order {number}", "Unmixed")
  }

  expect_refusal(tab, "Taste of order 2", "Another order has this taste.")
  type_all(tab, [("Taste of order 2", "Bitter"), ("Name", "Rose's Hill")])
  tab.click("Save")
  expect heading(tab) == "Rose's Hill, Hill 9 of 9" and sisters_pieces(tab) == 0
  plant_all(tab, sisters_orchard)
  finish_year(tab)
  expect tab.texts(css(".from-C7 .customer, .from-I7 .customer"))
    == ["Sold to Rose", "Sold to Rose"]
  tab.click("Back to the hill")
  expect heading(tab) == "Rose's Hill, Hill 9 of 9, gold"
  go_to(tab, "The Two Sisters")
  expect sisters_pieces(tab) == 7 and heading(tab) == "The Two Sisters, Hill 4 of 9, gold"
  expect tab.texts(css(".order small")) == ["Rose: “Just the thing!”", "Briar: “Just the thing!”"]
}

test "a copy has its hill's name, story, ground, shed and orders, and no planting" {
  set_time_limit(120s)
  tab = open_tab("/")
  for original in [Original.home_farm, :two_sisters, :wedding_field] {
    store_hills(tab, [])
    go_to(tab, original.title)
    copy_hill(tab)
    expect heading(tab) == "{original.title}, Hill 9 of 9" and tab.is_disabled("Clear the hill")
    expect saved_hills(tab) is [saved]
      and saved == stored_hill(saved.key, Draft.of(original.hill().design))
  }
}

test "the ground takes planting's keys, drags and Undo, and shows its tracks and tags" {
  set_time_limit(120s)
  tab = open_tab("/")
  click_plot(tab, "A1")
  plans = saved_plantings(tab)
  tab.click("Make a hill")
  expect tab.count(css(".sprouting")) == 0 and tab.is_disabled("Undo")
  tab.focus(css("#plot-C1"))
  for key in "1 enter right h enter right 2 enter down down g enter down b enter y".split(' ') {
    tab.press(key)
  }

  expect tab.texts(css("#crop-C1, #lost-E3")) == ["8", "8 lost"]
  expect tab.count(css("#track-E1-E2-E3")) == 1

  tab.drag(css("#plot-E4"), css("#plot-C3"))
  tab.right_click(css("#plot-E3"))
  expect ["C3", "E3", "E4"].map(it => piece_on(tab, it)) == ["Boulder", "Open grass", "Open grass"]
  tab.press("ctrl+z")
  tab.click("Undo")
  expect ["C3", "E3", "E4"].map(it => piece_on(tab, it)) == ["Open grass", "Long grass", "Boulder"]
  tab.click("Redo")
  expect piece_on(tab, "C3") == "Boulder"

  // In a field, the keys are the field's.
  tab.press_in("Name", "d")
  tab.press_in("Name", "ctrl+z")
  expect piece_on(tab, "C3") == "Boulder"
    and tab.texts(css(".tool[aria-pressed=true]")) == ["Boulder"]

  tab.click("Cancel")
  tab.click("Leave")
  expect saved_plantings(tab) == plans and tab.is_enabled("Undo")
  tab.press("b")
  click_plot(tab, "A2")
  expect piece_on(tab, "A2") == "Hive"
}

test "leaving asks first just when there are unsaved changes" {
  set_time_limit(120s)
  tab = open_tab("/")
  tab.click("Copy this hill")
  click_plot(tab, "A1")
  tab.click("Undo")
  tab.click("Cancel")
  expect tab.is_focused(css(".order-book"))

  tab.click("Make a hill")
  tab.type("Story", "Once")
  tab.click("Cancel")
  tab.click("Keep working")
  expect tab.value("Story") == "Once"
  tab.reload()
  expect tab.browser_messages() == ["Leave site?"]
}

test "opening the maker calls off a running year" {
  tab = open_tab("/")
  tab.click("Run the year")
  tab.click("Make a hill")
  expect tab.count(css(".running")) == 0 and piece_on(tab, "C2") == "Open grass"
}

test "a hill can be made on a phone, where Save is always in reach" {
  set_time_limit(180s)
  tab = open_blank_tab()
  tab.add_touch_screen()
  tab.resize(360, 740)
  tab.visit("/")
  tab.tap("Make a hill")
  tab.tap("Boulder")
  tab.tap(css("#plot-F3"))
  tab.finger_down(css("#plot-F3"), 14.0, 12.0)
  tab.finger_move(css("#plot-F5"), 14.0, 12.0)
  tab.finger_up()
  type_all(tab, [("Customer of order 1", "W".repeat(30)), ("Apples of order 1", "500")])
  button = tab.bounding_box("Save")
  expect button.y >= 0.0 and button.y < 60.0 and button.x + button.width <= 360.0
  expect not tab.overflows_horizontally(css("html"))

  tab.tap("Save")
  fault = tab.bounding_box(css(".fault"))
  expect fault.y > 60.0 and fault.y + fault.height < 740.0
  type_all(tab, [("Name", "W".repeat(40)), ("Story", "W".repeat(200))])
  tab.tap("Save")
  expect piece_on(tab, "F5") == "Boulder" and not tab.overflows_horizontally(css("html"))
}

test "a hill with every plot taken gives its 464 apples" {
  set_time_limit(120s)
  order = DraftOrder { customer: "The miller", taste: :bitter, apples: "1", wish: :any_blend }
  crowded = Draft { ..Draft.blank(), title: "Thicket", ground: crowded_ground(), orders: [order] }
  tab = open_on(crowded)
  finish_year(tab)
  expect tab.texts(css(".tally")) == ["464 apples fell: 339 pressed, and 125 left in the grass."]
  expect tab.count(css(".flagon")) == 11
  expect tab.texts(css(".flagon:has(.customer) .total")) == ["63 apples, pressed at E7"]
  tab.click("Back to the hill")
  expect heading(tab) == "Thicket, Hill 9 of 9, blue" and known_gold(tab) == no_known_gold
  expect not can_share(tab)
}
