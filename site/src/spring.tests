import test_tabs { BrowserTab, css, open_tab }
import ./helpers/clicks { plant }
import ./helpers/readings { crops, plots_under }

with test_tabs

fn note_on(tab: BrowserTab, name: Str) -> Text {
  tab.hover(css("#plot-{name}"))
  tab.texts(css(".field-note")).join("")
}

test "each tree is tagged with its crop, which follows the hives" {
  tab = open_tab("/")
  expect crops(tab) == ["8", "12", "12", "8", "0"]
  expect tab.count(css(".bee")) == 4 and tab.count(css("#bee-J3")) == 0
  plant(tab, "Dig up", "E2")
  expect crops(tab) == ["0", "0", "8", "8", "0"]
  expect tab.count(css(".bee")) == 2
}

test "a bare tree says what it lacks, until it has a hive, a partner and a week" {
  tab = open_tab("/")
  expect note_on(tab, "J3") == "Frost Nip at J3. No fruit: there's no hive within 2 plots."
  plant(tab, "Hive", "J5")
  expect note_on(tab, "J3").ends_with("No fruit: no other variety shares a hive with it.")
  plant(tab, "Dawn Blush", "J6")
  expect note_on(tab, "J3").contains("No fruit: it blooms in weeks 5 and 6, and no other variety")
  plant(tab, "Honey Bell", "K4")
  expect note_on(tab, "J3")
    == "Frost Nip at J3. 4 sharp apples. Pollen from the Honey Bell at K4 in week 5."
}

test "pointing at a tree draws a thread to each of its partners" {
  tab = open_tab("/")
  expect note_on(tab, "D1").ends_with("from 2 partners in weeks 1, 2 and 3.")
  expect tab.count(css(".thread")) == 2 and tab.count(css("#thread-C2, #thread-G2")) == 2
  expect plots_under(tab.attribute(css("#thread-G2"), "d") else "") is ["G2", _, "D1"]
}

test "a bee flies from the hive that two trees share, to the partner, and on to the tree" {
  tab = open_tab("/")
  style = tab.attribute(css("#bee-I1"), "style") else ""
  stops = ["--hive", "--partner", "--tree"].flat_map(
    name => plots_under((style.cut_text(name).1 else "").cut(';').0)
  )
  expect stops == ["H1", "G2", "I1"]
}

fn strokes(tab: BrowserTab, selector: Str) -> Int {
  (tab.attribute(css(selector), "d") else "").bytes.count(letter => letter == 'M')
}

test "a hive in hand shows the range that it would have" {
  tab = open_tab("/")
  tab.hover(css("#plot-F4"))
  expect strokes(tab, "#range-F4 .range-fill") == 19 and strokes(tab, "#range-F4 .range-edge") == 30
  tab.hover(css("#plot-A1"))
  expect strokes(tab, "#range-A1 .range-fill") == 7 and tab.count(css("#range-F4")) == 0
}
