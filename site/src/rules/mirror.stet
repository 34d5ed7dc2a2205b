// An orchard as a mirror shows it, with left and right the other way round.
import ./orchard { Orchard, Piece }
import ./plans { Supply, drawn, supply_for }
import ./plots { Plot, column_count }

// The mirror, as the claims know it. Column A is 0 and K is 10.
pub spec fn is_mirror_image(image: Orchard, orchard: Orchard) -> Bool {
  every plot: Plot {
    shown = image.get(Plot { column: 10 - plot.column, row: plot.row })
    match orchard.get(plot) {
      some(:hedge(:left)) => shown == Piece.hedge(:right)
      some(:hedge(:right)) => shown == Piece.hedge(:left)
      else => shown == orchard.get(plot)
    }
  }
}

pub fn mirrored(orchard: Orchard) -> Orchard {
  claim is_mirror_image(result, orchard) and result.size == orchard.size
  claim every plot: Plot { result.has(plot) == orchard.has(across(plot)) }
  claim every supply: Supply { drawn(result, supply) == drawn(orchard, supply) }

  var image = Orchard()
  for plot, piece in orchard {
    invariant every other: Plot {
      image.get(across(other))
        == if _rest.has(other) { none } else { orchard.get(other).map(it => turned(it)) }
    }

    invariant every supply: Supply {
      drawn(image, supply) + _rest.entry_list().count(later => supply_for(later.value) == supply)
        == drawn(orchard, supply)
    }

    prove not image.has(across(plot))
    image[across(plot)] = turned(piece)
  }

  image
}

// Rule 11.
pub proof fn mirroring_twice_changes_nothing(orchard: Orchard) {
  claim mirrored(mirrored(orchard)) == orchard
}

fn across(plot: Plot) -> Plot { Plot { ..plot, column: column_count - 1 - plot.column } }

table turned(piece: Piece) -> Piece {
  :hedge(:left)  => :hedge(:right)
  :hedge(:right) => :hedge(:left)
  else           => piece
}
