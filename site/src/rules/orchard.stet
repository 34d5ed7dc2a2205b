// What stands on the hill, and how that's written down.
import ./plots { Plot, all_plots }
import ./varieties { Variety }

pub type Side = left | right

// A hedge is named for the side that it sends apples to.
pub type Piece = tree(Variety) | hive | hedge(Side) | press | boulder | long_grass

// A plot that isn't in the map is open grass.
pub type Orchard = Map<Plot, Piece>

pub fn Piece.word(self) -> Str {
  match self {
    :tree(variety) => variety.name
    :hive => "hive"
    :hedge(side) => side.name
    :press => "press"
    :boulder => "boulder"
    :long_grass => "long_grass"
  }
}

fn Piece.from_word(word: Str) -> Piece? {
  if Variety.from_name(word) is some(variety) { return :tree(variety) }
  if Side.from_name(word) is some(side) { return :hedge(side) }
  [Piece.hive, :press, :boulder, :long_grass].first_where(piece => piece.word() == word)
}

// Writes text such as "C2:dawn_blush,D2:hive,C4:left". Saves, links and the hills all use it.
pub fn write_orchard(orchard: Orchard) -> Text {
  all_plots.filter_map(plot => "{plot.name()}:{(try orchard.get(plot)).word()}").join(",")
}

// Returns none if an entry can't be read, or if a plot is named twice.
pub fn read_orchard(text: Str) -> Orchard? {
  var orchard = Orchard()
  for entry in text.split(',') {
    if entry.is_blank() { continue }
    (name, word) = entry.trim().cut(':')
    plot = try Plot.from_name(name)
    if orchard.has(plot) { return none }
    orchard[plot] = try Piece.from_word(try word)
  }

  orchard
}
