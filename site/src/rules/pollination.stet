// Spring. A tree bears fruit only when a tree of another variety shares both a hive's range and a
// blossom week with it.
import ./orchard { Orchard, Piece }
import ./plots { Plot, all_plots, distance, distance_is_the_shortest_walk, is_within }
import ./varieties { Variety, Week, all_weeks, week_count }

pub const hive_range = 2
pub const apples_per_week = 4

pub fn is_in_range(hive: Plot, plot: Plot) -> Bool {
  claim result == is_within(2, hive, plot)

  proof distance_is_the_shortest_walk(2, hive, plot)
  distance(hive, plot) <= hive_range
}

pub fn variety_at(orchard: Orchard, plot: Plot) -> Variety? {
  some(:tree(variety)) = orchard.get(plot) else return none
  variety
}

// The rule as the brief words it. The code below is proved to follow it.
pub spec fn carries_pollen(
  orchard: Orchard,
  hive: Plot,
  partner: Plot,
  tree: Plot,
  week: Week,
) -> Bool {
  some(:tree(own)) = orchard.get(tree) else return false
  some(:tree(other)) = orchard.get(partner) else return false
  own != other
    and own.first_week <= week <= own.last_week
    and other.first_week <= week <= other.last_week
    and orchard.get(hive) == Piece.hive
    and is_within(2, hive, tree)
    and is_within(2, hive, partner)
}

pub spec fn gets_pollen(orchard: Orchard, tree: Plot, week: Week) -> Bool {
  any hive, _ in orchard {
    any partner, _ in orchard { carries_pollen(orchard, hive, partner, tree, week) }
  }
}

pub fn is_in_blossom(orchard: Orchard, plot: Plot, week: Week) -> Bool {
  variety_at(orchard, plot) is some(variety) and variety.blooms_in(week)
}

pub fn hives_near(orchard: Orchard, tree: Plot) -> List<Plot> {
  orchard.keys().filter(plot => orchard.get(plot) == Piece.hive and is_in_range(plot, tree))
}

fn share_a_hive(orchard: Orchard, tree: Plot, other: Plot) -> Bool {
  orchard.any(
    (plot, piece) => piece == :hive and is_in_range(plot, tree) and is_in_range(plot, other)
  )
}

fn are_compatible(orchard: Orchard, tree: Plot, other: Plot) -> Bool {
  variety_at(orchard, tree) is some(own)
    and variety_at(orchard, other) is some(theirs)
    and own != theirs
}

// The trees whose pollen reaches this one in a week.
pub fn partners_of(orchard: Orchard, tree: Plot, week: Week) -> List<Plot> {
  claim every partner: Plot {
    result.has(partner)
      == any hive, _ in orchard { carries_pollen(orchard, hive, partner, tree, week) }
  }

  if not is_in_blossom(orchard, tree, week) { return [] }
  orchard.keys().filter(
    other => is_in_blossom(orchard, other, week)
      and are_compatible(orchard, tree, other)
      and share_a_hive(orchard, tree, other)
  )
}

// Each is listed once, in the order of their plots.
pub fn partners_during(orchard: Orchard, tree: Plot, weeks: [Week]) -> List<Plot> {
  claim every partner in all_plots {
    result.has(partner) == any week in weeks { partners_of(orchard, tree, week).has(partner) }
  }

  partners = weeks.flat_map(week => partners_of(orchard, tree, week))
  all_plots.filter(plot => partners.has(plot))
}

pub fn is_pollinated(orchard: Orchard, tree: Plot, week: Week) -> Bool {
  claim result == gets_pollen(orchard, tree, week)

  not partners_of(orchard, tree, week).is_empty()
}

// How many apples grow on a plot.
pub fn crop(orchard: Orchard, tree: Plot) -> Size {
  claim (result > 0) == any week: Week { gets_pollen(orchard, tree, week) }
  claim result == 4 * all_weeks.count(week => gets_pollen(orchard, tree, week))

  apples_per_week * all_weeks.count(week => is_pollinated(orchard, tree, week))
}

// How much of the crop has set by the end of a week.
pub fn crop_by(orchard: Orchard, tree: Plot, last: Week) -> Size {
  claim if last == week_count { result == crop(orchard, tree) }
  claim result == 4 * all_weeks.count(week => week <= last and gets_pollen(orchard, tree, week))

  apples_per_week * all_weeks.count(week => week <= last and is_pollinated(orchard, tree, week))
}

// A player is never punished in spring for planting something more.
pub proof fn planting_never_costs_pollen(before: Orchard, after: Orchard, tree: Plot, week: Week) {
  require every plot, piece in before { after.get(plot) == piece }
  claim if is_pollinated(before, tree, week) { is_pollinated(after, tree, week) }
}

// The first thing that a bare tree is missing.
pub type Lack = hive | partner | shared_week

spec fn has_hive(orchard: Orchard, tree: Plot) -> Bool {
  any hive, piece in orchard { piece == :hive and is_within(2, hive, tree) }
}

spec fn has_company(orchard: Orchard, tree: Plot) -> Bool {
  any other, theirs in orchard {
    theirs is :tree(_) and orchard.get(tree) != theirs and any hive, piece in orchard {
      piece == :hive and is_within(2, hive, tree) and is_within(2, hive, other)
    }
  }
}

pub fn lack_of(orchard: Orchard, tree: Plot) -> Lack? {
  claim (result is not none) == (orchard.get(tree) is some(:tree(_)) and crop(orchard, tree) == 0)

  // The player is never sent to look for something that the tree already has.
  claim match result {
    some(:hive) => not has_hive(orchard, tree)
    some(:partner) => has_hive(orchard, tree) and not has_company(orchard, tree)
    some(:shared_week) => has_company(orchard, tree)
    none => true
  }

  if variety_at(orchard, tree) is none or crop(orchard, tree) > 0 { return none }
  if hives_near(orchard, tree).is_empty() { return :hive }

  has_partner = orchard.any(
    (other, _) => are_compatible(orchard, tree, other) and share_a_hive(orchard, tree, other)
  )
  if has_partner { :shared_week } else { :partner }
}
