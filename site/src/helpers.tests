import test_tabs { BrowserTab, css }
import ./scene/perspective { Point, plot_at }

pub fn click_plot(tab: BrowserTab, name: Str) { tab.click(css("#plot-{name}")) }

pub fn plant(tab: BrowserTab, tool: Str, name: Str) {
  tab.click(tool)
  click_plot(tab, name)
}

// What the page says is on a plot.
pub fn piece_on(tab: BrowserTab, name: Str) -> Text {
  label = tab.attribute(css("#plot-{name}"), "aria-label") else panic("the plot has no label")
  label.strip_prefix("{name}: ") else panic("the plot's label has another form")
}

pub fn clear_hill(tab: BrowserTab) {
  tab.click("Clear the hill")
  tab.click("Clear it")
}

pub fn finish_year(tab: BrowserTab) {
  tab.click("Run the year")
  tab.click("Skip to the cider")
}

// The tags on the five trees that Home Farm starts with, from left to right.
pub fn crops(tab: BrowserTab) -> List<Text> {
  ["C2", "D1", "G2", "I1", "J3"].flat_map(name => tab.texts(css("#crop-{name}")))
}

pub fn go_to(tab: BrowserTab, hill: Str) {
  tab.click("Hill")
  tab.click(css("[role=option]", text: hill))
}

// The Two Sisters, planted for gold, with what the page says is on each of its seven plots.
const sisters_orchard: List<(Text, Text)> = [
  ("E3", "Hive"),
  ("D6", "Left hedge"),
  ("E6", "Left hedge"),
  ("F5", "Left hedge"),
  ("F2", "Right hedge"),
  ("G6", "Right hedge"),
  ("H6", "Right hedge"),
]

pub fn plant_sisters_orchard(tab: BrowserTab) {
  go_to(tab, "The Two Sisters")
  for (name, tool) in sisters_orchard { plant(tab, tool, name) }
}

// How many of its pieces are in their places.
pub fn sisters_pieces(tab: BrowserTab) -> Int {
  sisters_orchard.count(((name, piece)) => piece_on(tab, name) == piece)
}

// Reads the pairs of numbers in some path data or a style, and names the plot under each.
pub fn plots_under(text: Str) -> List<Text> {
  digits = text.bytes.map(letter => if letter.is_digit() or letter == '.' { letter } else { ' ' })
  numbers = digits.words().list().filter_map(word => word.utf8()?.to_float())
  numbers.chunks(2).map(pair => plot_at(Point { x: pair[0], y: pair[1] })?.name() else "sky")
}
