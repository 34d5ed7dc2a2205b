// Rule 4, as the README words it: by how many apples go each way, and not by what one apple does.
// None of this is built. `roll` and `gather` are proved to follow it.
import ./orchard { Orchard, Piece }
import ./plots { Heading, Plot }
import ./rolling { Apple }

// Of so many apples that come to a plot, this many leave it by a heading.
spec fn share(piece: Piece?, heading: Heading, count: Int) -> Int {
  match (piece, heading) {
    (none, :down) | (some(:hedge(:left)), :left) | (some(:hedge(:right)), :right) => count
    (some(:tree(_) | :hive | :boulder), :left) => count - count / 2
    (some(:tree(_) | :hive | :boulder), :right) => count / 2
    else => 0
  }
}

pub spec fn sent_on(piece: Piece?, from: Plot, next: Plot, count: Int) -> Int {
  if from.toward(:left) == next { return share(piece, :left, count) }
  if from.toward(:down) == next { return share(piece, :down, count) }
  if from.toward(:right) == next { return share(piece, :right, count) }
  0
}

// How many of a tree's crop rule 4 sends along the whole of a way, which begins at that tree.
// Apples leave their own tree as they would open grass.
pub spec fn stream(orchard: Orchard, way: [Plot], crop: Int) -> Int {
  if way.size <= 1 { return crop }
  (from, next) = (way[way.size - 2], way[way.size - 1])
  piece = if way.size == 2 { none } else { orchard.get(from) }
  sent_on(piece, from, next, stream(orchard, way[..way.size - 1], crop))
}

// How much a stream grows when the apple with this number joins those before it.
pub spec fn gain(orchard: Orchard, way: [Plot], number: Int) -> Int {
  stream(orchard, way, number + 1) - stream(orchard, way, number)
}

pub spec fn adds_to(orchard: Orchard, way: [Plot], apple: Apple) -> Int {
  if way.first() == apple.tree { gain(orchard, way, apple.number) } else { 0 }
}

// At each plot of its path, the apple goes to the stream that's due one more, and stops if none is.
pub spec fn takes_its_turn(orchard: Orchard, number: Int, path: [Plot]) -> Bool {
  every i in 1..=path.size { is_due(orchard, number, path[..i], path.get(i)) }
}

pub spec fn is_due(orchard: Orchard, number: Int, way: [Plot], taken: Plot?) -> Bool {
  every next: Plot {
    gain(orchard, way + [next], number) == once_if(taken == next)
  }
}

pub spec fn once_if(condition: Bool) -> Int {
  if condition { 1 } else { 0 }
}

// A whole crop, numbered from 0, adds up to the stream that rule 4 asks for.
pub proof fn crop_adds_up(orchard: Orchard, way: [Plot], tree: Plot, apples: [Apple]) {
  require every i in 0..apples.size { apples[i].tree == tree and apples[i].number == i }
  claim apples.sum(apple => adds_to(orchard, way, apple))
    == if way.first() == tree { stream(orchard, way, apples.size) } else { 0 }

  if apples.is_empty() {
    no_crop_makes_no_stream(orchard, way)
  } else {
    crop_adds_up(orchard, way, tree, apples[..apples.size - 1])
  }
}

pub proof fn no_crop_makes_no_stream(orchard: Orchard, way: [Plot]) {
  claim stream(orchard, way, 0) == 0
}

pub proof fn only_its_own_ways_gain(orchard: Orchard, number: Int, path: [Plot], way: [Plot]) {
  require takes_its_turn(orchard, number, path) and way.size > 0 and way.first() == path.first()
  claim gain(orchard, way, number) == once_if(way.is_prefix_of(path))

  if way.size > 1 {
    before = way[..way.size - 1]
    only_its_own_ways_gain(orchard, number, path, before)
    if before.is_prefix_of(path) {
      prove path[..before.size] == before
      prove before + [way[before.size]] == way
    }
  }
}
