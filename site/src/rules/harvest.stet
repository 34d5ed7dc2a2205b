// A whole year's apples, and where each one ends up.
import ./orchard { Orchard, Piece }
import ./plots { Plot }
import ./pollination { crop, variety_at }
import ./rolling { Apple, Tumble, roll }
import ./varieties { Variety }

// A press that caught nothing isn't in `pressed`.
pub data Harvest {
  tumbles: List<Tumble> = [],
  pressed: Map<Plot, List<Apple>> = Map(),
  in_grass: List<Apple> = [],
}

spec fn grows(orchard: Orchard, apple: Apple) -> Bool {
  orchard.get(apple.tree) == Piece.tree(apple.variety) and apple.number < crop(orchard, apple.tree)
}

spec fn copies(apples: [Apple], apple: Apple) -> Int { apples.count(other => other == apple) }

spec fn once_if(condition: Bool) -> Int {
  if condition { 1 } else { 0 }
}

fn apples_on(tree: Plot, variety: Variety, count: Size) -> List<Apple> {
  claim every apple: Apple {
    copies(result, apple)
      == once_if(apple.tree == tree and apple.variety == variety and apple.number < count)
  }

  var apples = List<Apple>()
  for number in 0..count { apples.push(Apple { tree, variety, number }) }

  apples
}

fn all_apples(orchard: Orchard) -> List<Apple> {
  claim every apple: Apple { copies(result, apple) == once_if(grows(orchard, apple)) }

  var apples = List<Apple>()
  for plot, piece in orchard {
    invariant every apple: Apple {
      copies(apples, apple) == once_if(not _rest.has(apple.tree) and grows(orchard, apple))
    }

    if piece is :tree(variety) { apples.append(apples_on(plot, variety, crop(orchard, plot))) }
  }

  apples
}

pub fn gather(orchard: Orchard) -> Harvest {
  // Every apple that grew is in one press or in the grass, once, and nothing else is in either.
  claim every apple: Apple {
    result.pressed.values().sum(batch => copies(batch, apple)) + copies(result.in_grass, apple)
      == once_if(grows(orchard, apple))
  }

  // And that's the place that it rolled to.
  claim every press, batch in result.pressed {
    every apple in batch { roll(orchard, apple).fate == :pressed(press) }
  }

  claim every apple in result.in_grass { roll(orchard, apple).fate == :grass }

  var harvest = Harvest {}
  apples = all_apples(orchard)
  for i, apple in apples {
    invariant every one: Apple {
      harvest.pressed.values().sum(batch => copies(batch, one)) + copies(harvest.in_grass, one)
        == copies(apples[..i], one)
    }

    tumble = roll(orchard, apple)
    match tumble.fate {
      :pressed(press) => harvest.pressed.get_or_insert(press, []).push(apple)
      :grass => harvest.in_grass.push(apple)
    }

    harvest.tumbles.push(tumble)
  }

  harvest
}
