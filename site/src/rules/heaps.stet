// The apples that stay in the grass, counted by the plot that they lie on.
import ./harvest { gather }
import ./orchard { Orchard }
import ./plots { Plot }
import ./rolling { Tumble }

// A plot where none stays isn't in the map.
pub fn heaps_of(tumbles: [Tumble]) -> Map<Plot, Int> {
  claim every plot: Plot {
    (result.get(plot) else 0)
      == tumbles.count(tumble => tumble.fate == :grass and tumble.path.last() == plot)
  }

  claim every _, count in result { count > 0 }
  claim result.values().sum() == tumbles.count(tumble => tumble.fate == :grass)

  var heaps = Map<Plot, Int>()
  for tumble in tumbles {
    if tumble.fate == :grass { heaps.get_or_insert(tumble.end(), 0) += 1 }
  }

  heaps
}

// `gather` proves that there's one tumble for each apple that grew.
pub proof fn heaps_and_presses_hold_every_apple(orchard: Orchard) {
  claim if gather(orchard) returns harvest {
    if heaps_of(harvest.tumbles) returns heaps {
      heaps.values().sum() + harvest.pressed.values().sum(batch => batch.size)
        == harvest.tumbles.size
    }
  }
}
