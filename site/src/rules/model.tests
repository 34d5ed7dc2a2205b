// A second account of a whole year, written from the README. It calls none of the rules, so it
// would notice if a claim and its code shared a mistake. It moves heaps of apples, and not single
// ones.
import random
import ./bottles { bottles_of }
import ./harvest { gather }
import ./helpers { solution_to }
import ./hills { Original }
import ./orchard { Orchard, Piece }
import ./plots { Plot, all_plots }
import ./varieties { Variety }

// The weeks of blossom, as digits.
table calendar(variety: Variety) -> Str {
  :dawn_blush  => "12"
  :rusty_monk  => "123"
  :green_vixen => "234"
  :honey_bell  => "345"
  :crowheart   => "456"
  :frost_nip   => "56"
}

// A honeycomb has three axes, and two plots are near if they're within two along each.
fn is_near(one: Plot, other: Plot) -> Bool {
  across = one.column - other.column
  slant = (one.row - one.column / 2) - (other.row - other.column / 2)
  [across, slant, across + slant].all(axis => axis.abs() <= 2)
}

fn model_crop(orchard: Orchard, tree: Plot, variety: Variety) -> Int {
  var weeks_with_pollen = ""
  for hive, piece in orchard {
    if piece != :hive or not is_near(hive, tree) { continue }
    for plot, neighbor in orchard {
      if neighbor is :tree(other) and other != variety and is_near(hive, plot) {
        weeks_with_pollen.add(calendar(other))
      }
    }
  }

  4 * calendar(variety).bytes.count(week => weeks_with_pollen.bytes.has(week))
}

// The plots where so many apples come to rest, once they've left this one to the left (-1),
// straight down (0) or to the right (1).
fn rests(orchard: Orchard, from: Plot, side: Int, count: Int) -> List<(Plot, Int)> {
  if count == 0 { return [] }
  (column, row) =
    (from.column + side, from.row + if side == 0 or from.column % 2 == 1 { 1 } else { 0 })
  if column < 0 or column > 10 or row > 6 { return [(from, count)] }

  here = Plot { column, row }
  match orchard.get(here) {
    none => rests(orchard, here, 0, count)
    some(:hedge(:left)) => rests(orchard, here, -1, count)
    some(:hedge(:right)) => rests(orchard, here, 1, count)
    some(:press | :long_grass) => [(here, count)]
    else => rests(orchard, here, -1, (count + 1) / 2) + rests(orchard, here, 1, count / 2)
  }
}

// The apples from one tree that end on one plot.
pub data Pile { plot: Plot, tree: Plot, variety: Variety, count: Int, is_pressed: Bool }

// They're in the order in which the labels list them.
pub fn piles_of(orchard: Orchard) -> List<Pile> {
  var piles = List<Pile>()
  for tree, piece in orchard {
    :tree(variety) = piece else continue
    var counts = Map<Plot, Int>()
    for (plot, count) in rests(orchard, tree, 0, model_crop(orchard, tree, variety)) {
      counts.get_or_insert(plot, 0) += count
    }

    for plot, count in counts {
      piles.push(Pile { plot, tree, variety, count, is_pressed: orchard.get(plot) == Piece.press })
    }
  }

  piles.sorted_by(pile => (pile.plot.name(), Int(pile.variety), pile.tree.name()))
}

fn expect_the_same_year(orchard: Orchard) {
  (harvest, piles) = (gather(orchard), piles_of(orchard))
  labeled = bottles_of(harvest).flat_map(
    bottle => bottle.blend.lots.map(lot => (bottle.press, lot.tree, lot.variety, Int(lot.count)))
  )
  expect labeled
    == piles.filter(it => it.is_pressed).map(it => (it.plot, it.tree, it.variety, it.count))
  expect harvest.in_grass.size == piles.filter(it => not it.is_pressed).sum(it => it.count)
  for pile in piles {
    expect harvest.tumbles.count(it => it.apple.tree == pile.tree and it.end() == pile.plot)
      == pile.count
  }
}

// Generated lists are too sparse to fruit much, so this covers from a tenth of the hill to all of
// it.
pub fn scattered(seed: u32) -> Orchard {
  pieces = Variety.all.map(variety => Piece.tree(variety))
    + [Piece.hive, :hive, :boulder, :boulder, :hedge(:left), :hedge(:right), :press, :long_grass]
  var dice = random.new(seed), orchard = Orchard()
  tenths = 1 + dice.below(10)
  for plot in all_plots {
    if dice.below(10) < tenths { orchard[plot] = pieces[dice.below(pieces.size)] }
  }

  orchard
}

test "the model agrees on scattered orchards" (seed: u32) { expect_the_same_year(scattered(seed)) }

test "the model agrees on every hill's solution" {
  for hill in Original.all {
    plan =
      hill.puzzle().read_plan(solution_to(hill)) else panic("the solution doesn't fit the hill")
    expect_the_same_year(plan.orchard())
  }
}

test "scattered orchards have apples that bounce many times on their way to a press" {
  var most_bounces = 0
  for seed in 0..20 {
    orchard = scattered(u32(seed))
    for tumble in gather(orchard).tumbles.filter(it => it.fate != :grass) {
      bounces =
        tumble.path[1..].count(plot => orchard.get(plot) is some(:tree(_) | :hive | :boulder))
      most_bounces = max(most_bounces, bounces)
    }
  }

  expect most_bounces >= 6
}
