// Orchards to try on the page. Those that the rules' tests use too are in rules/helpers.tests.
import ../rules/plots { all_plots }
import ../rules/varieties { Variety }

// The Two Sisters, planted for gold, with what the page says is on each of its seven plots.
pub const sisters_orchard: List<(Text, Text)> = [
  ("E3", "Hive"),
  ("D6", "Left hedge"),
  ("E6", "Left hedge"),
  ("F5", "Left hedge"),
  ("F2", "Right hedge"),
  ("G6", "Right hedge"),
  ("H6", "Right hedge"),
]

// What `all_pieces` says of Mill Bank with its orchard, before and after a flip.
pub const planted_mill =
  "C1 Dawn Blush, C3 Right hedge, C6 Long grass, D1 Hive, D5 Press, E1 Rusty Monk, "
    + "E3 Left hedge"

pub const flipped_mill = "G1 Rusty Monk, G3 Right hedge, H1 Hive, H5 Press, I1 Dawn Blush, "
  + "I3 Left hedge, I6 Long grass"

// Home Farm with all of its shed planted. The hedges funnel all thirty trees' apples into F7.
pub fn full_farm() -> Text {
  var text = "B2:hive,D2:hive,F2:hive,H2:hive,J2:hive,F4:hive,F7:press,A7:press,J7:press,K7:press"
  for name in "B4 B5 C5 C6 C7 D5 D6 D7 E6 E7 A4 E5".split(' ') { text.add(",{name}:right") }
  for name in "J4 J5 I5 I7 H5 H6 H7 G6 G7 K4 G5 J6".split(' ') { text.add(",{name}:left") }
  with_thirty_trees(text)
}

// Adds all of Home Farm's saplings, on the highest plots that these pieces and its boulder leave.
pub fn with_thirty_trees(take text: Text) -> Text {
  open_plots = all_plots.filter(plot => not "{text},D3".contains(plot.name()))
  for i, plot in open_plots.sorted_by(it => it.row)[..30] {
    text.add(",{plot.name()}:{Variety.all[i % 6].name}")
  }

  text
}

// A ground on which every plot is taken. It grows 464 apples.
pub fn crowded_ground() -> Text {
  pieces = all_plots.map(plot => {
    word = if plot.row == 6 {
      "press"
    } else if "B2 E2 H2 K2 B5 E5 H5 K5".contains(plot.name()) {
      "hive"
    } else if plot.row % 2 == 0 {
      "green_vixen"
    } else {
      "rusty_monk"
    }

    "{plot.name()}:{word}"
  })

  pieces.join(",")
}
