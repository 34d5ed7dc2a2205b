// What the page shows, read back.
import test_tabs { BrowserTab, css }
import ../rules/plots { all_plots }
import ../scene/perspective { Point, plot_at }
import ./samples { sisters_orchard }

// What the page says is on a plot.
pub fn piece_on(tab: BrowserTab, name: Str) -> Text {
  label = tab.attribute(css("#plot-{name}"), "aria-label") else panic("the plot has no label")
  label.strip_prefix("{name}: ") else panic("the plot's label has another form")
}

// Every piece on the hill, by letter and then by number.
pub fn all_pieces(tab: BrowserTab) -> Text {
  plots =
    "ABCDEFGHIJK".bytes.flat_map(letter => List.filled_by(7, row => "{Char(letter)}{row + 1}"))
  taken = plots.map(plot => (plot, piece_on(tab, plot))).filter(it => it.1 != "Open grass")
  taken.map(((plot, piece)) => "{plot} {piece}").join(", ")
}

// The plots that have a piece of the player's, by letter and then by number.
pub fn planted_plots(tab: BrowserTab) -> Text {
  names = all_plots.map(plot => plot.name())
  names.filter(name => tab.count(css("#plot-{name}.movable")) == 1).join(" ")
}

// The tags on the five trees that Home Farm starts with, from left to right.
pub fn crops(tab: BrowserTab) -> List<Text> {
  ["C2", "D1", "G2", "I1", "J3"].flat_map(name => tab.texts(css("#crop-{name}")))
}

// How many of its pieces are in their places.
pub fn sisters_pieces(tab: BrowserTab) -> Int {
  sisters_orchard.count(((name, piece)) => piece_on(tab, name) == piece)
}

pub fn mills_pieces(tab: BrowserTab) -> List<Text> {
  ["C3", "D1", "E3"].map(it => piece_on(tab, it))
}

// Reads the pairs of numbers in some path data or a style, and names the plot under each.
pub fn plots_under(text: Str) -> List<Text> {
  digits = text.bytes.map(letter => if letter.is_digit() or letter == '.' { letter } else { ' ' })
  numbers = digits.words().list().filter_map(word => word.utf8()?.to_float())
  numbers.chunks(2).map(pair => plot_at(Point { x: pair[0], y: pair[1] })?.name() else "sky")
}

// The name of the hill on show, its place in the list, and its ribbon.
pub fn heading(tab: BrowserTab) -> Text {
  ribbons = ["blue", "gold"].filter(it => tab.count(css(".hill-picker .won-{it}")) > 0)
  (tab.texts(css(".hill-title, .hill-picker small")) + ribbons.map(it => "{it}")).join(", ")
}

pub fn known_gold(tab: BrowserTab) -> Text { tab.texts(css(".known-gold")).join("") }

pub const no_known_gold = "This hill can't be shared until you've won gold on it."

// Whether the two kinds of link can be copied, which they must agree on.
pub fn can_share(tab: BrowserTab) -> Bool {
  expect tab.is_enabled("Copy link") == tab.is_enabled("Share this hill")
  tab.is_enabled("Copy link")
}
