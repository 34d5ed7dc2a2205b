import test_tabs { css, open_tab, wait }
import ./helpers/clicks { bottle, clear_hill, click_plot, finish_year, go_to, plant, plant_all }
import ./helpers/readings { piece_on }
import ./helpers/stored { saved_plantings }

test "the cellar keeps each orchard's bottles once, newest first, and can replant it"
    with test_tabs {
  tab = open_tab("/")
  bottle(tab)
  bottle(tab)
  plant(tab, "Dig up", "C6")
  click_plot(tab, "I1")
  bottle(tab)
  go_to(tab, "Boulder Brow")
  tab.reload()
  tab.click("Cellar")
  expect tab.texts(css(".total"))
    == ["14 apples, pressed at G7", "14 apples, pressed at C6", "26 apples, pressed at G7"]
  expect tab.texts(css(".origin")).all(origin => origin == "Home Farm")
  tab.click(css(".rack:last-of-type button"))
  tab.click("Plant it")
  expect piece_on(tab, "C6") == "Press" and piece_on(tab, "I1") == "Honey Bell"
  tab.click("Undo")
  expect piece_on(tab, "C6") == "Open grass"
}

test "replanting asks before it replaces the player's work on a hill that's out of sight"
    with test_tabs {
  (answer, expected) = each(("Keep mine", "Hive"), ("Plant it", "Open grass"))
  tab = open_tab("/")
  bottle(tab)
  click_plot(tab, "A1")
  go_to(tab, "Boulder Brow")
  saved = saved_plantings(tab)
  tab.click("Cellar")
  tab.click("Replant this orchard")
  expect saved_plantings(tab) == saved
  expect tab.is_visible("It will replace what you've planted on Home Farm.")
  tab.click(answer)
  expect tab.count(css(".rack")) == if answer == "Keep mine" { 1 } else { 0 }
  tab.visit("/")
  go_to(tab, "Home Farm")
  expect piece_on(tab, "A1") == expected
}

test "a year that ends while the question is open doesn't change what's replanted, or where"
    with test_tabs {
  set_time_limit(120s)
  tab = open_tab("/")
  bottle(tab)
  click_plot(tab, "A1")
  tab.visit("/?hill=lonely_tree&plan=G2:hive,H2:rusty_monk,F4:press")
  tab.set_frame_rate(4)
  tab.click("Run the year")
  tab.click("Cellar")
  tab.click("Replant this orchard")
  wait(20s)
  tab.click("On to Hedger's Bank")
  tab.click("Plant it")
  expect piece_on(tab, "C2") == "Dawn Blush" and piece_on(tab, "A1") == "Open grass"
  expect tab.count(css("dialog")) == 0
  go_to(tab, "The Lonely Tree")
  expect piece_on(tab, "F4") == "Press"
}

test "a puzzle's bottle keeps the apples of its old tree, and is replanted on its own hill"
    with test_tabs {
  tab = open_tab("/?hill=lonely_tree&plan=G2:hive,H2:rusty_monk,F4:press")
  bottle(tab)
  clear_hill(tab)
  go_to(tab, "Home Farm")
  tab.click("Cellar")
  expect tab.texts(css(".rack li")) == ["8 Dawn Blush from F2"]
  expect tab.texts(css(".origin")) == ["The Lonely Tree"]
  tab.click("Replant this orchard")
  expect ["F2", "F4", "D3"].map(name => piece_on(tab, name))
    == ["Dawn Blush", "Press", "Open grass"]
  go_to(tab, "Home Farm")
  expect ["C2", "F4", "D3"].map(name => piece_on(tab, name))
    == ["Dawn Blush", "Open grass", "Boulder"]
}

test "two tabs whose years overlap fill one cellar, even while it's open" with test_tabs {
  farm = open_tab("/")
  puzzle = open_tab("/?hill=lonely_tree&plan=G2:hive,H2:rusty_monk,F4:press")
  farm.set_frame_rate(4)
  farm.click("Run the year")
  bottle(puzzle)
  puzzle.click("Cellar")
  expect puzzle.texts(css(".total")) == ["8 apples, pressed at F4"]
  farm.click("Skip to the cider")
  expect puzzle.texts(css(".total"))
    == ["14 apples, pressed at C6", "26 apples, pressed at G7", "8 apples, pressed at F4"]
  expect puzzle.count(css(".hill-picker .won-blue")) == 1
}

test "a vintage that's damaged, or that cheats, is left off the shelves" with test_tabs {
  tab = open_tab("/")
  saved = ["F4:pear", "F5:press", "F4:press,H4:press,A1:press", "F3:press"].map(
    presses => `{"hill":"lonely_tree","planted":"G2:hive,H2:rusty_monk,` + presses + `"}`
  )
  tab.store(:local, "cellar", `{"vintages":[` + saved.join(",") + `]}`)
  tab.click("Cellar")
  expect tab.count(css(".rack")) == 1 and tab.texts(css(".total")) == ["8 apples, pressed at F3"]
}

test "a year with no cider leaves the cellar empty" with test_tabs {
  tab = open_tab("/")
  clear_hill(tab)
  bottle(tab)
  tab.click("Cellar")
  expect tab.has_text(css("dialog"), "Only cobwebs so far.")
}

test "a ribbon is won by running the year, and leads on to the next hill" with test_tabs {
  tab = open_tab("/")
  finish_year(tab)
  expect tab.texts(css(".verdict")) == ["1 of 3 orders filled"]
  tab.click("Back to the hill")

  go_to(tab, "The Lonely Tree")
  plant_all(tab, [("G2", "Hive"), ("H2", "Rusty Monk"), ("F4", "Press")])
  expect tab.count(css(".rosette")) == 0
  finish_year(tab)
  expect tab.has_text(css(".verdict"), "A blue ribbon!")
  tab.click("On to Hedger's Bank")
  expect piece_on(tab, "H1") == "Crowheart" and not tab.is_visible("Pressing day")
  tab.click("Hill")
  expect tab.count(css(".rosette")) == 1 and tab.count(css("[role=option] .won-blue")) == 1
}

test "a worse year never takes a ribbon away, even once its bottles have gone" {
  var kept = Records {}
  kept.add(Vintage { hill: :home_farm, planted: "best" }, :gold)
  for year in 1..=12 {
    kept.add(
      Vintage { hill: :home_farm, planted: "{year}" },
      if year % 2 == 0 { :blue } else { none },
    )
  }

  expect kept.ribbons.get(:home_farm) == Ribbon.gold
  expect kept.vintages.map(it => it.planted).join(" ") == "12 11 10 9 8 7 6 5 4 3"
}
