import test_tabs { css, open_tab }
import ./helpers { clear_hill, click_plot, finish_year, plant }

with test_tabs

test "each label lists the apples in its own press, and its emblem shows each one" {
  tab = open_tab("/")
  finish_year(tab)
  expect tab.texts(css(".label .taste")) == ["Sweet cider", "Sharp cider"]
  expect tab.texts(css(".from-C6 .tasting-note")) == ["First strawberry jam, then burnt toast."]
  expect tab.texts(css(".from-C6 li")) == ["8 Dawn Blush from C2", "6 Rusty Monk from D1"]
  expect tab.texts(css(".from-G7 li"))
    == ["6 Rusty Monk from D1", "12 Green Vixen from G2", "8 Honey Bell from I1"]
  expect tab.texts(css(".total")) == ["14 apples, pressed at C6", "26 apples, pressed at G7"]
  expect tab.count(css(".from-G7 .emblem .apple")) == 26
  expect tab.count(css(".from-G7 .emblem .is-honey_bell")) == 8
}

test "apples in the grass are counted, and are on no label" {
  tab = open_tab("/")
  click_plot(tab, "F5")
  plant(tab, "Press", "A1")
  finish_year(tab)
  expect tab.texts(css(".tally")) == ["40 apples fell: 34 pressed, and 6 left in the grass."]
  expect tab.texts(css(".total")) == ["14 apples, pressed at C6", "20 apples, pressed at G7"]
}

test "a year with no cider says what went wrong" {
  tab = open_tab("/")
  for name in ["C6", "G7"] { plant(tab, "Dig up", name) }
  finish_year(tab)
  expect tab.has_text(css(".tally"), "40 apples fell, and all stayed in the grass.")
  expect tab.count(css(".flagon")) == 0
  tab.click("Back to the hill")
  clear_hill(tab)
  finish_year(tab)
  expect tab.has_text(css(".tally"), "No tree fruited.")
}
