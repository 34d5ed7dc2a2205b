import test_tabs { css, open_tab }
import ./helpers/clicks { clear_hill, click_plot, finish_year, plant }

with test_tabs

test "each label lists the apples in its own press, and its emblem shows each one" {
  tab = open_tab("/")
  finish_year(tab)
  expect tab.texts(css(".label .taste")) == ["Sweet cider", "Sharp cider"]
  expect tab.texts(css(".from-C6 .tasting-note")) == ["First strawberry jam, then burnt toast."]
  expect tab.texts(css(".from-C6 li")) == ["8 Dawn Blush from C2", "6 Rusty Monk from D1"]
  expect tab.texts(css(".from-G7 li"))
    == ["6 Rusty Monk from D1", "12 Green Vixen from G2", "8 Honey Bell from I1"]
  expect tab.texts(css(".total")) == ["14 apples, pressed at C6", "26 apples, pressed at G7"]
  expect tab.count(css(".from-G7 .emblem .apple")) == 26
  expect tab.count(css(".from-G7 .emblem .is-honey_bell")) == 8
}

test "apples in the grass are counted, and are on no label" {
  tab = open_tab("/")
  click_plot(tab, "F5")
  plant(tab, "Press", "A1")
  finish_year(tab)
  expect tab.texts(css(".tally")) == ["40 apples fell: 34 pressed, and 6 left in the grass."]
  expect tab.texts(css(".total")) == ["14 apples, pressed at C6", "20 apples, pressed at G7"]
}

test "a year with no cider says what went wrong" {
  tab = open_tab("/")
  for name in ["C6", "G7"] { plant(tab, "Dig up", name) }
  finish_year(tab)
  expect tab.has_text(css(".tally"), "40 apples fell, and all stayed in the grass.")
  expect tab.count(css(".flagon")) == 0
  tab.click("Back to the hill")
  clear_hill(tab)
  finish_year(tab)
  expect tab.has_text(css(".tally"), "No tree fruited.")
}

test "pressing day marks each bottle that's sold, and lists the orders that aren't filled" {
  tab = open_tab("/")
  finish_year(tab)
  expect tab.texts(css(".from-C6 .customer")) == ["Sold to The baker"]
  expect tab.texts(css(".from-G7 .total")) == ["26 apples, pressed at G7"]
  expect tab.count(css(".customer")) == 1
  expect tab.texts(css(".unfilled strong"))
    == ["A sharp blend of 32+ apples", "A bitter blend of 12+ apples"]
  expect tab.texts(css(".unfilled small"))
    == ["The ferryman: “I count only 26.”", "The sexton: “No bitter blend yet?”"]
}

test "of two equal bottles that would fill an order, only the first by letter is sold" {
  tab = open_tab("/?hill=lonely_tree&plan=F4:press,D3:press,C2:rusty_monk,D2:dawn_blush,E3:hive")
  finish_year(tab)
  expect tab.texts(css(".is-sweet .total"))
    == ["8 apples, pressed at D3", "8 apples, pressed at F4"]
  expect tab.texts(css(".from-D3 .customer")) == ["Sold to Granny Tuck"]
  expect tab.count(css(".customer")) == 1 and tab.count(css(".unfilled")) == 0
}

test "a variety from several trees has its total and each tree's count, in the cellar too" {
  trees = "D2:honey_bell,D3:green_vixen,E5:green_vixen,F5:rusty_monk"
  tab = open_tab("/?hill=boulder_brow&plan={trees},E4:hive,C5:right,D6:right,E7:right")
  lines: List<Text> = [
    "8 Rusty Monk from F5",
    "24 Green Vixen 12 from D3 12 from E5",
    "8 Honey Bell from D2",
  ]
  finish_year(tab)
  expect tab.texts(css(".pressing-day .lots li")) == lines
  expect tab.texts(css(".pressing-day .total")) == ["40 apples, pressed at F7"]
  tab.click("Back to the hill")
  tab.click("Cellar")
  expect tab.texts(css(".rack .lots li")) == lines
  expect tab.texts(css(".rack .total")) == ["40 apples, pressed at F7"]
}
