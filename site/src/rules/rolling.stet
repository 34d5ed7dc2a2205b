// Fall. An apple drops from its tree and rolls downhill until something stops it.
import ./orchard { Orchard, Piece }
import ./plots { Plot, row_count }
import ./streams {
  adds_to, gain, is_due, once_if, only_its_own_ways_gain, sent_on, stream, takes_its_turn,
}
import ./varieties { Variety }

// The apples of each tree are numbered from 0, so no two on the hill are equal.
pub data Apple { tree: Plot, variety: Variety, number: Size }

pub type Fate = pressed(Plot) | grass

// One apple's whole journey. Its path begins at its tree and ends where it comes to rest.
pub data Tumble { apple: Apple, path: List<Plot>, fate: Fate }

pub fn Tumble.end(self) -> Plot { @path[@path.size - 1] }

// Whether an apple can roll on from one plot to the next. A next of none means that it stops,
// as it does at the edge of the hill.
spec fn leads_to(orchard: Orchard, from: Plot, next: Plot?) -> Bool {
  match orchard.get(from) {
    none => next == from.toward(:down)
    some(:hedge(:left)) => next == from.toward(:left)
    some(:hedge(:right)) => next == from.toward(:right)
    some(:tree(_) | :hive | :boulder) => next == from.toward(:left) or next == from.toward(:right)
    some(:press | :long_grass) => next is none
  }
}

// Each bounce uses up one binary digit of `spin`, which starts as the apple's number. So it's
// always how many of the tree's apples have come this way before, a bounce shares them out evenly,
// and the same orchard always gives the same harvest.
fn roll_on(orchard: Orchard, from: Plot, edit spin: Size) -> Plot? {
  claim every next: Plot {
    sent_on(orchard.get(from), from, next, old spin + 1)
      == sent_on(orchard.get(from), from, next, old spin) + once_if(result == next)
  }

  claim if result is some(next) { spin == sent_on(orchard.get(from), from, next, old spin) }
  claim leads_to(orchard, from, result)
  claim if result is some(next) { next.depth() > from.depth() }

  match orchard.get(from) {
    none => from.toward(:down)
    some(:hedge(side)) => from.toward(if side == :left { :left } else { :right })
    some(:tree(_) | :hive | :boulder) => {
      goes_left = spin % 2 == 0
      spin /= 2
      from.toward(if goes_left { :left } else { :right })
    }
    some(:press | :long_grass) => none
  }
}

fn path_of(orchard: Orchard, apple: Apple) -> List<Plot> {
  claim terminates
  claim result.first() == apple.tree and result.get(1) == apple.tree.toward(:down)

  // Every step obeys the plot that it leaves, and so does the stop at the end.
  claim every i in 1..result.size { leads_to(orchard, result[i], result.get(i + 1)) }
  claim takes_its_turn(orchard, apple.number, result)

  var path: List<Plot> = [apple.tree]
  var ahead = apple.tree.toward(:down), spin = apple.number
  while ahead is some(here) {
    decreases if ahead is some(plot) { 2 * row_count - plot.depth() } else { 0 }
    invariant if path.size == 1 {
      ahead == apple.tree.toward(:down)
    } else {
      path[1] == apple.tree.toward(:down) and leads_to(orchard, path[path.size - 1], ahead)
    }

    invariant every i in 1..path.size { is_due(orchard, apple.number, path[..i], path[i]) }
    invariant is_due(orchard, apple.number, path, ahead)
    invariant if ahead is some(next) { spin == stream(orchard, path + [next], apple.number) }

    path.push(here)
    ahead = roll_on(orchard, here, edit spin)
    prove every next: Plot {
      gain(orchard, path + [next], apple.number) == once_if(ahead == next)
    }
  }

  path
}

pub fn roll(orchard: Orchard, apple: Apple) -> Tumble {
  claim never panics
  claim result.apple == apple and result.path == path_of(orchard, apple)
  claim every press: Plot {
    (result.fate == :pressed(press))
      == (result.path.last() == press and orchard.get(press) == Piece.press)
  }

  // The streams that it adds to are just those that it rolls along.
  claim every way: List<Plot> {
    if way.size > 0 {
      adds_to(orchard, way, apple) == once_if(way.is_prefix_of(result.path))
    }
  }

  path = path_of(orchard, apple)
  prove every way: List<Plot> {
    if way.first() == apple.tree {
      gain(orchard, way, apple.number) == once_if(way.is_prefix_of(path))
    }
  } by {
    only_its_own_ways_gain(orchard, apple.number, path, way)
  }

  end = path[path.size - 1]
  Tumble { apple, path, fate: if orchard.get(end) == Piece.press { :pressed(end) } else { :grass } }
}
