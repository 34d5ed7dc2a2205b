// A whole year's apples, and where each one ends up.
import ./orchard { Orchard, Piece }
import ./plots { Plot }
import ./pollination { crop, variety_at }
import ./rolling { Apple, Fate, Tumble, roll }
import ./streams { adds_to, crop_adds_up, no_crop_makes_no_stream, once_if, stream }
import ./varieties { Variety }

// A press that caught nothing isn't in `pressed`.
pub data Harvest {
  tumbles: List<Tumble> = [],
  pressed: Map<Plot, List<Apple>> = Map(),
  in_grass: List<Apple> = [],
}

spec fn grows(orchard: Orchard, apple: Apple) -> Bool {
  orchard.get(apple.tree) == Piece.tree(apple.variety) and apple.number < crop(orchard, apple.tree)
}

spec fn copies(apples: [Apple], apple: Apple) -> Int { apples.count(other => other == apple) }

spec fn ending_in(tumbles: [Tumble], fate: Fate) -> [Apple] {
  tumbles.filter(tumble => tumble.fate == fate).map(tumble => tumble.apple)
}

fn apples_on(tree: Plot, variety: Variety, count: Size) -> List<Apple> {
  claim every apple: Apple {
    copies(result, apple)
      == once_if(apple.tree == tree and apple.variety == variety and apple.number < count)
  }

  claim result.size == count
  claim every i in 0..count { result[i].tree == tree and result[i].number == i }

  var apples = List<Apple>()
  for number in 0..count { apples.push(Apple { tree, variety, number }) }

  apples
}

fn all_apples(orchard: Orchard) -> List<Apple> {
  claim every apple: Apple { copies(result, apple) == once_if(grows(orchard, apple)) }
  claim every way: List<Plot> {
    if way.first() is some(tree) {
      result.sum(apple => adds_to(orchard, way, apple)) == stream(orchard, way, crop(orchard, tree))
    }
  }

  prove every way: List<Plot> { stream(orchard, way, 0) == 0 } by {
    no_crop_makes_no_stream(orchard, way)
  }

  var apples = List<Apple>()
  for plot, piece in orchard {
    invariant every apple: Apple {
      copies(apples, apple) == once_if(not _rest.has(apple.tree) and grows(orchard, apple))
    }

    invariant every way: List<Plot> {
      if way.first() is some(tree) {
        apples.sum(apple => adds_to(orchard, way, apple))
          == if _rest.has(tree) { 0 } else { stream(orchard, way, crop(orchard, tree)) }
      }
    }

    if piece is :tree(variety) {
      grown = apples_on(plot, variety, crop(orchard, plot))
      prove every way: List<Plot> {
        grown.sum(apple => adds_to(orchard, way, apple))
          == if way.first() == plot { stream(orchard, way, grown.size) } else { 0 }
      } by {
        crop_adds_up(orchard, way, plot, grown)
      }

      apples.append(grown)
    }
  }

  apples
}

pub fn gather(orchard: Orchard) -> Harvest {
  // Every apple that grew is in one press or in the grass, once, and nothing else is in either.
  claim every apple: Apple {
    result.pressed.values().sum(batch => copies(batch, apple)) + copies(result.in_grass, apple)
      == once_if(grows(orchard, apple))
  }

  // And that's the place that it rolled to.
  claim every press, batch in result.pressed {
    every apple in batch { roll(orchard, apple).fate == :pressed(press) }
  }

  claim every apple in result.in_grass { roll(orchard, apple).fate == :grass }

  claim every _, batch in result.pressed { batch.size > 0 }

  // The tally, the tree book and the picture are made from the tumbles. Every apple that grew has
  // one, which is its own roll, and they agree with what's in the presses and the grass.
  claim every apple: Apple {
    result.tumbles.count(tumble => tumble.apple == apple) == once_if(grows(orchard, apple))
  }

  claim every tumble in result.tumbles { tumble == roll(orchard, tumble.apple) }
  claim result.in_grass == ending_in(result.tumbles, :grass)
  claim every press: Plot {
    (result.pressed.get(press) else []) == ending_in(result.tumbles, :pressed(press))
  }

  claim result.tumbles.size
    == result.pressed.values().sum(batch => batch.size) + result.in_grass.size

  // Along every way from every tree, as many apples tumble as rule 4 says.
  claim every way: List<Plot> {
    if way.first() is some(tree) {
      result.tumbles.count(tumble => way.is_prefix_of(tumble.path))
        == stream(orchard, way, crop(orchard, tree))
    }
  }

  var harvest = Harvest {}
  apples = all_apples(orchard)
  for i, apple in apples {
    invariant every one: Apple {
      harvest.pressed.values().sum(batch => copies(batch, one)) + copies(harvest.in_grass, one)
        == copies(apples[..i], one)
    }

    invariant every way: List<Plot> {
      if way.size > 0 {
        harvest.tumbles.count(rolled => way.is_prefix_of(rolled.path))
          == apples[..i].sum(one => adds_to(orchard, way, one))
      }
    }

    tumble = roll(orchard, apple)
    match tumble.fate {
      :pressed(press) => harvest.pressed.get_or_insert(press, []).push(apple)
      :grass => harvest.in_grass.push(apple)
    }

    harvest.tumbles.push(tumble)
  }

  harvest
}
