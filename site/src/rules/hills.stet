// The hills that there are to play. The first original is a sandbox, and the rest are puzzles.
import ./designs { Design, Puzzle }
import ./orchard { Orchard, Piece, read_orchard }
import ./orders { Order }
import ./plans { Plan, Stock }
import ./plots { Plot }
import ./rolling { Apple }
import ./varieties { Variety }

// A hill keeps its id, however it's changed.
pub type HillId = original(Original) | made(Text)

pub data Hill { id: HillId, design: Design }

// What a save calls the hill.
pub fn HillId.name(self) -> Text {
  match self {
    :original(original) => original.name
    :made(key) => "made/{key}"
  }
}

pub fn HillId.from_name(name: Str) -> HillId? {
  if name.strip_prefix("made/") is some(key) { return :made(key) }
  :original(try Original.from_name(name))
}

pub table Original | title: Str {
  home_farm        | "Home Farm"
  lonely_tree      | "The Lonely Tree"
  hedgers_bank     | "Hedger's Bank"
  two_sisters      | "The Two Sisters"
  boulder_brow     | "Boulder Brow"
  queens_knoll     | "Queen's Knoll"
  early_and_late   | "Early and Late"
  wedding_field    | "The Wedding Field"
}

table story_of(hill: Original) -> Str {
  :home_farm      => "Run a year to see this half-planted slope at work. Then make it your own."
  :lonely_tree    => "The old Dawn Blush has never fruited. Only one sapling in the shed can help."
  :hedgers_bank   => "Two good trees, one far-off press, and a lot of long grass in between."
  :two_sisters    => "These trees need each other in spring, but their owners won't share a bottle."
  :boulder_brow   => "Every stone splits a stream of apples in two. Let the stones do the steering."
  :queens_knoll   => "One old hive must serve all six varieties, and no two tastes may mix."
  :early_and_late => "One old tree blooms first and the other last. A tree can belong to two hives."
  :wedding_field  => "The whole village is coming, and the bride wants a taste of every variety."
}

pub fn orders_of(hill: Original) -> List<Order> {
  match hill {
    :home_farm => [
      Order { customer: "The baker", taste: :sweet, apples: 12 },
      Order { customer: "The ferryman", taste: :sharp, apples: 32 },
      Order { customer: "The sexton", taste: :bitter, apples: 12 },
    ]
    :lonely_tree => [Order { customer: "Granny Tuck", taste: :sweet, apples: 8 }]
    :hedgers_bank => [Order { customer: "The hedger", taste: :bitter, apples: 16 }]
    :two_sisters => [
      Order { customer: "Rose", taste: :sweet, apples: 8, wish: :unmixed },
      Order { customer: "Briar", taste: :bitter, apples: 8, wish: :unmixed },
    ]
    :boulder_brow => [
      Order { customer: "The mason", taste: :sharp, apples: 36, wish: :varieties(3) },
    ]
    :queens_knoll => [
      Order { customer: "The beekeeper", taste: :sweet, apples: 20, wish: :unmixed },
      Order { customer: "The fiddler", taste: :sharp, apples: 20, wish: :unmixed },
      Order { customer: "The judge", taste: :bitter, apples: 24, wish: :unmixed },
    ]
    :early_and_late => [
      Order { customer: "The milkman", taste: :sweet, apples: 24 },
      Order { customer: "The night watch", taste: :sharp, apples: 24 },
    ]
    :wedding_field => [
      Order { customer: "The bride", taste: :sweet, apples: 72, wish: :varieties(6) },
      Order { customer: "Her aunt", taste: :sharp, apples: 12, wish: :unmixed },
    ]
  }
}

// A ribbon takes as many presses as there are orders, since no blend can be sold twice.
pub proof fn no_press_fills_two_orders(hill: Original, apples: [Apple]) {
  claim orders_of(hill).count(order => order.is_met_by(apples)) <= 1
}

// `landmarks` is a written orchard, and `boulders` and `long_grass` list the names of plots.
data Layout {
  landmarks: Text = "",
  boulders: Text,
  long_grass: Text,
  saplings: List<(Variety, Size)> = [],
  hives: Size = 0,
  hedges: Size = 0,
  presses: Size = 0,
}

fn layout_of(hill: Original) -> Layout {
  match hill {
    :home_farm => Layout {
      boulders: "D3 I6",
      long_grass: "A5 A6 B6 K5",
      saplings: Variety.all.map(variety => (variety, 5)),
      hives: 6,
      hedges: 24,
      presses: 4,
    }
    :lonely_tree => Layout {
      landmarks: "F2:dawn_blush",
      boulders: "B3 J5",
      long_grass: "E6 F5 F6 G6",
      saplings: [(:dawn_blush, 1), (:rusty_monk, 1), (:honey_bell, 1)],
      hives: 1,
      presses: 2,
    }
    :hedgers_bank => Layout {
      landmarks: "D1:honey_bell, H1:crowheart, F7:press",
      boulders: "B5 H3",
      long_grass: "A2 D4 F4 I6 J6",
      hives: 1,
      hedges: 5,
    }
    :two_sisters => Layout {
      landmarks: "F1:dawn_blush, F3:rusty_monk, C7:press, I7:press",
      boulders: "B2 J3",
      long_grass: "E7 F6 F7 G7",
      hives: 1,
      hedges: 7,
    }
    :boulder_brow => Layout {
      landmarks: "F7:press",
      boulders: "C3 E3 G3 I3 D4 F4 H4 B5 J5 E6 G6",
      long_grass: "A7 K7",
      saplings: [(:rusty_monk, 1), (:green_vixen, 2), (:honey_bell, 1)],
      hives: 1,
      hedges: 4,
    }
    :queens_knoll => Layout {
      landmarks: "F2:hive",
      boulders: "B3 F5 J3",
      long_grass: "A6 B7 J7 K6",
      saplings: Variety.all.map(variety => (variety, 1)),
      hedges: 5,
      presses: 3,
    }
    :early_and_late => Layout {
      landmarks: "B1:dawn_blush, J1:frost_nip, D7:press, H7:press",
      boulders: "B4 J4",
      long_grass: "A6 F5 F6 K6",
      saplings: [(:rusty_monk, 1), (:green_vixen, 1), (:honey_bell, 1), (:crowheart, 1)],
      hives: 2,
      hedges: 9,
    }
    :wedding_field => Layout {
      landmarks: "C1:crowheart, I1:rusty_monk, F7:press",
      boulders: "C5 F3 I5",
      long_grass: "A4 D7 F1 H7 K4",
      saplings: [(:dawn_blush, 2), (:green_vixen, 2), (:honey_bell, 2), (:frost_nip, 1)],
      hives: 2,
      hedges: 10,
      presses: 1,
    }
  }
}

pub const originals: List<Hill> = Original.all.map(original => original.hill())

// No player can plant a boulder or long grass.
claim originals.all(
  hill => not hill.design.puzzle.stock.has(:boulder)
    and not hill.design.puzzle.stock.has(:long_grass)
)

pub fn Original.hill(self) -> Hill {
  design = Design { title: @title, story: story_of(self), puzzle: @puzzle() }
  Hill { id: :original(self), design }
}

pub fn Original.puzzle(self) -> Puzzle {
  layout = layout_of(self)
  var ground = read_orchard(layout.landmarks) else panic("a hill's landmarks can't be read")
  scatter(edit ground, :boulder, layout.boulders)
  scatter(edit ground, :long_grass, layout.long_grass)

  var stock = Stock()
  for (variety, count) in layout.saplings { stock[:sapling(variety)] = count }
  stock[:hive] = layout.hives
  stock[:hedge] = layout.hedges
  stock[:press] = layout.presses
  stock.retain((_, count) => count > 0)
  Puzzle { ground, stock, orders: orders_of(self) }
}

fn scatter(edit orchard: Orchard, piece: Piece, names: Str) {
  for name in names.split(' ') {
    orchard[Plot.from_name(name) else panic("a hill names no plot")] = piece
  }
}

// Home Farm starts half planted, so that the first thing a player sees is an orchard at work.
const home_farm_start = "C2:dawn_blush, D1:rusty_monk, G2:green_vixen, I1:honey_bell, J3:frost_nip,"
  + "E2:hive, H1:hive, E5:right, F5:right, I3:left, H4:left, C6:press, G7:press"

// The hill as a player first finds it.
pub fn Hill.first_plan(self) -> Plan {
  if @id != :original(:home_farm) { return @design.puzzle.bare_plan() }
  @design.puzzle.read_plan(home_farm_start) else panic("Home Farm's start doesn't fit it")
}
