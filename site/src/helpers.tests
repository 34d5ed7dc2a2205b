import test_tabs { BrowserTab, css, open_tab }
import ./rules/drafts { Draft }
import ./rules/helpers as rule_helpers { mill_draft, planted }
import ./rules/made { MadeHill }
import ./rules/plots { all_plots }
import ./rules/varieties { Variety }
import ./scene/perspective { Point, plot_at }

pub fn click_plot(tab: BrowserTab, name: Str) { tab.click(css("#plot-{name}")) }

pub fn plant(tab: BrowserTab, tool: Str, name: Str) {
  tab.click(tool)
  click_plot(tab, name)
}

// What the page says is on a plot.
pub fn piece_on(tab: BrowserTab, name: Str) -> Text {
  label = tab.attribute(css("#plot-{name}"), "aria-label") else panic("the plot has no label")
  label.strip_prefix("{name}: ") else panic("the plot's label has another form")
}

// The plots that have a piece of the player's, by letter and then by number.
pub fn planted_plots(tab: BrowserTab) -> Text {
  names = all_plots.map(plot => plot.name())
  names.filter(name => tab.count(css("#plot-{name}.movable")) == 1).join(" ")
}

pub fn clear_hill(tab: BrowserTab) {
  tab.click("Clear the hill")
  tab.click("Clear it")
}

pub fn finish_year(tab: BrowserTab) {
  tab.click("Run the year")
  tab.click("Skip to the cider")
}

// The tags on the five trees that Home Farm starts with, from left to right.
pub fn crops(tab: BrowserTab) -> List<Text> {
  ["C2", "D1", "G2", "I1", "J3"].flat_map(name => tab.texts(css("#crop-{name}")))
}

pub fn go_to(tab: BrowserTab, hill: Str) {
  tab.click("Hill")
  tab.click(css("[role=option]", text: hill))
}

// The Two Sisters, planted for gold, with what the page says is on each of its seven plots.
pub const sisters_orchard: List<(Text, Text)> = [
  ("E3", "Hive"),
  ("D6", "Left hedge"),
  ("E6", "Left hedge"),
  ("F5", "Left hedge"),
  ("F2", "Right hedge"),
  ("G6", "Right hedge"),
  ("H6", "Right hedge"),
]

pub fn plant_sisters_orchard(tab: BrowserTab) {
  go_to(tab, "The Two Sisters")
  for (name, tool) in sisters_orchard { plant(tab, tool, name) }
}

// How many of its pieces are in their places.
pub fn sisters_pieces(tab: BrowserTab) -> Int {
  sisters_orchard.count(((name, piece)) => piece_on(tab, name) == piece)
}

// Home Farm with all of its shed planted. The hedges funnel all thirty trees' apples into F7.
pub fn full_farm() -> Text {
  var text = "B2:hive,D2:hive,F2:hive,H2:hive,J2:hive,F4:hive,F7:press,A7:press,J7:press,K7:press"
  for name in "B4 B5 C5 C6 C7 D5 D6 D7 E6 E7 A4 E5".split(' ') { text.add(",{name}:right") }
  for name in "J4 J5 I5 I7 H5 H6 H7 G6 G7 K4 G5 J6".split(' ') { text.add(",{name}:left") }
  open_plots = all_plots.filter(plot => not "{text},D3".contains(plot.name()))
  for i, plot in open_plots.sorted_by(it => it.row)[..30] {
    text.add(",{plot.name()}:{Variety.all[i % 6].name}")
  }

  text
}

// Reads the pairs of numbers in some path data or a style, and names the plot under each.
pub fn plots_under(text: Str) -> List<Text> {
  digits = text.bytes.map(letter => if letter.is_digit() or letter == '.' { letter } else { ' ' })
  numbers = digits.words().list().filter_map(word => word.utf8()?.to_float())
  numbers.chunks(2).map(pair => plot_at(Point { x: pair[0], y: pair[1] })?.name() else "sky")
}

// A key, and a made hill as the browser saves it, after a year with this orchard if there is one.
pub fn line_for(key: Str, draft: Draft, won_with: Str? = none) -> Text {
  var hill = MadeHill.of(draft) else panic("it's outside the limits")
  if won_with is some(orchard) { hill.record_year(planted(orchard)) }
  "{key} {hill.write()}"
}

pub fn bottle(tab: BrowserTab) {
  finish_year(tab)
  tab.click("Back to the hill")
}

pub fn plant_mills_orchard(tab: BrowserTab) {
  for (tool, name) in [("Hive", "D1"), ("Right hedge", "C3"), ("Left hedge", "E3")] {
    plant(tab, tool, name)
  }
}

pub fn mills_pieces(tab: BrowserTab) -> List<Text> {
  ["C3", "D1", "E3"].map(it => piece_on(tab, it))
}

// The name of the hill on show, its place in the list, and its ribbon.
pub fn heading(tab: BrowserTab) -> Text {
  ribbons = ["blue", "gold"].filter(it => tab.count(css(".hill-picker .won-{it}")) > 0)
  (tab.texts(css(".hill-title, .hill-picker small")) + ribbons.map(it => "{it}")).join(", ")
}

pub fn known_gold(tab: BrowserTab) -> Text { tab.texts(css(".known-gold")).join("") }

// Whether the two kinds of link can be copied, which they must agree on.
pub fn can_share(tab: BrowserTab) -> Bool {
  expect tab.is_enabled("Copy link") == tab.is_enabled("Share this hill")
  tab.is_enabled("Copy link")
}

// Clicks a button that copies a link, and returns the address in it.
pub fn link_from(tab: BrowserTab, button: Str) -> Text {
  tab.click(button)
  link = tab.copied() else panic("nothing was copied")
  link[link.find_last('/') else panic("that isn't a link")..]
}

pub const no_known_gold = "This hill can't be shared until you've won gold on it."

// All that the browser has saved.
pub type Saves = Map<Text, Text>

pub fn saves(tab: BrowserTab) -> Saves {
  Map.of(
    tab.stored_keys(:local),
    key => (key, tab.stored(:local, key) else panic("a key has gone")),
  )
}

// Each hill's name in a save, and what's planted there, in the order of the names.
pub type Plantings = List<(Text, Text)>

// The saves whose keys begin with the prefix, which is left off.
fn saved_under(tab: BrowserTab, prefix: Str) -> List<(Text, Text)> {
  tab.stored_keys(:local)
    .sorted()
    .filter_map(key => (Text(try key.strip_prefix(prefix)), try tab.stored(:local, key)))
}

fn store_under(tab: BrowserTab, prefix: Str, wanted: [(Text, Text)], is_heard: Bool) {
  for (name, _) in saved_under(tab, prefix) {
    if wanted.all(it => it.0 != name) { tab.store(:local, prefix + name, none, is_heard: is_heard) }
  }

  for (name, text) in wanted { tab.store(:local, prefix + name, text, is_heard: is_heard) }
}

pub fn saved_plantings(tab: BrowserTab) -> Plantings { saved_under(tab, "planting/") }

// Each is a key, a space and a hill, oldest first.
pub fn saved_hills(tab: BrowserTab) -> List<Text> {
  hills = saved_under(tab, "hill/made/").sorted_by(it => it.0.cut('.').0.to_int() else 0)
  hills.map(((key, text)) => "{key} {text}")
}

// These two stand for another tab, which leaves just these plantings, or just these hills.
pub fn store_plantings(tab: BrowserTab, plantings: Plantings, is_heard: Bool = true) {
  store_under(tab, "planting/", plantings, is_heard)
}

pub fn store_hills(tab: BrowserTab, lines: [Text], is_heard: Bool = true) {
  hills = lines.map(line => (Text(line.cut(' ').0), Text(line.cut(' ').1 else "")))
  store_under(tab, "hill/made/", hills, is_heard)
}

pub fn open_with(lines: [Text]) -> BrowserTab {
  tab = open_tab("/")
  store_hills(tab, lines)
  tab
}

pub fn named_line(key: Str, title: Str) -> Text { line_for(key, Draft { ..mill_draft(), title }) }

pub fn type_all(tab: BrowserTab, entries: [(Str, Str)]) {
  for (field, text) in entries { tab.type(field, text) }
}

// The ticket's eighth case, in which every plot is taken.
pub fn crowded_ground() -> Text {
  pieces = all_plots.map(plot => {
    word = if plot.row == 6 {
      "press"
    } else if "B2 E2 H2 K2 B5 E5 H5 K5".contains(plot.name()) {
      "hive"
    } else if plot.row % 2 == 0 {
      "green_vixen"
    } else {
      "rusty_monk"
    }

    "{plot.name()}:{word}"
  })

  pieces.join(",")
}

pub fn win_mill(tab: BrowserTab) {
  go_to(tab, "Mill Bank")
  plant_mills_orchard(tab)
  bottle(tab)
}

pub fn replant(tab: BrowserTab) {
  tab.click("Cellar")
  tab.click("Replant this orchard")
}
