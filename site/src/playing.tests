import test_tabs { css, open_tab }
import ./helpers/clicks { click_plot, finish_year, go_to, plant, plant_all }
import ./helpers/readings { piece_on }
import ./rules/hills { Original }
import ./wording { describe_progress }

with test_tabs

test "the customers say how near their orders are" {
  tab = open_tab("/")
  expect tab.texts(css(".order strong")) == [
    "A sweet blend of 12+ apples",
    "A sharp blend of 32+ apples",
    "A bitter blend of 12+ apples",
  ]
  expect tab.texts(css(".order small")) == [
    "The baker: “Just the thing!”",
    "The ferryman: “I count only 26.”",
    "The sexton: “No bitter blend yet?”",
  ]
  expect tab.texts(css(".order.filled strong")) == ["A sweet blend of 12+ apples"]
  click_plot(tab, "F5")
  expect tab.is_visible("40 apples will fall, and 6 will stay in the grass.")
}

test "a customer who wants one taste counts the strays" {
  tab = open_tab("/?hill=two_sisters&plan=D2:hive,F4:right,G5:right,H5:right")
  expect tab.texts(css(".order small"))
    == ["Rose: “No sweet blend yet?”", "Briar: “I taste 4 stray apples.”"]
}

expect describe_progress(:too_few_varieties(5), :sweet) == "I taste only 5 varieties."

test "two orders of three win no ribbon, even with nothing in the grass" {
  tab = open_tab("/")
  plant(tab, "Frost Nip", "G1")
  finish_year(tab)
  expect tab.texts(css(".tally")) == ["48 apples fell: 48 pressed, and 0 left in the grass."]
  expect tab.texts(css(".verdict")) == ["2 of 3 orders filled"] and tab.count(css(".rosette")) == 0
}

test "the first puzzle can be played to a blue ribbon, and then to a gold one" {
  tab = open_tab("/")
  go_to(tab, "The Lonely Tree")
  expect tab.is_disabled("Left hedge")
  click_plot(tab, "G2")
  plant(tab, "Rusty Monk", "H2")
  plant(tab, "Press", "F4")
  expect tab.is_visible("Run the year for a blue ribbon. For gold, rescue the 8 in the grass.")
  click_plot(tab, "H4")
  expect tab.is_visible("Not an apple wasted. Run the year for a gold ribbon!")
}

test "the year in README.md plays as it says" {
  set_time_limit(120s)
  tab = open_tab("/")
  tab.click(css(".hill-title", text: "Home Farm"))
  tab.click(css("[role=option]", text: "The Lonely Tree"))
  expect piece_on(tab, "F2") == "Dawn Blush" and tab.is_visible("A sweet blend of 8+ apples")
  plant_all(tab, [("G2", "Hive"), ("H2", "Rusty Monk")])
  expect tab.texts(css(".crop-tag")) == ["8", "8"]
  plant(tab, "Press", "F4")
  finish_year(tab)
  expect tab.texts(css(".tally, .customer, .lots li, .verdict")) == [
    "16 apples fell: 8 pressed, and 8 left in the grass.",
    "Sold to Granny Tuck",
    "8 Dawn Blush from F2",
    "Every order filled. A blue ribbon!",
  ]

  tab.click("Back to the hill")
  plant(tab, "Press", "H4")
  finish_year(tab)
  expect tab.texts(css(".tally, .verdict")) == [
    "16 apples fell: 16 pressed, and 0 left in the grass.",
    "Every order filled. A gold ribbon!",
  ]
}

test "every hill starts with a tool in hand that its shed has" {
  tab = open_tab("/")
  tab.click("Crowheart")
  for hill in Original.all {
    go_to(tab, hill.title)
    expect not tab.is_disabled(css(".tool[aria-pressed=true]"))
  }
}

test "once a hill has its gold, its orders say so, whatever is planted there" {
  set_time_limit(120s)
  tab = open_tab("/?hill=lonely_tree&plan=G2:hive,H2:rusty_monk,F4:press")
  finish_year(tab)
  tab.click("Back to the hill")
  plant(tab, "Press", "H4")
  expect tab.texts(css(".outlook.ready"))
    == ["Not an apple wasted. Run the year for a gold ribbon!"]
  finish_year(tab)
  tab.reload()
  for (dug_up, forecast) in [
    ("A1", "16 apples will fall, and none will be lost."),
    ("H4", "16 apples will fall, and 8 will be lost."),
    ("F4", "16 apples will fall, and 16 will be lost."),
    ("G2", "0 apples will fall, and none will be lost."),
  ] {
    tab.right_click(css("#plot-{dug_up}"))
    expect tab.texts(css(".outlook:not(.ready)")) == ["The gold is already won. {forecast}"]
  }

  go_to(tab, "Home Farm")
  expect tab.texts(css(".outlook")) == ["40 apples will fall, and 0 will stay in the grass."]
}
