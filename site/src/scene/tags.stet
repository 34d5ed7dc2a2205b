// The small numbers that are pinned to things on the hill.
import ../almanac
import ../board
import ../rules/blends { Blend }
import ../rules/heaps { heaps_of }
import ../rules/plots { Plot }
import ../rules/rolling { Apple }
import ./perspective { standing_on }

pub view CropTags() {
  for plot, piece in board.orchard {
    :tree(variety) = piece else continue
    apples = almanac.crop_so_far(plot)
    <g
      id="crop-{plot.name()}"
      class="crop-tag is-{variety.name}"
      class.bare={apples == 0}
      transform="{standing_on(plot)} translate(22 13)"
    >
      <circle r="11.5"/>
      <text>{apples}</text>
    </g>
  }
}

// The apples that have come to rest, while the year runs.
live arrived =
  board.routes.filter(route => route.arrival() <= almanac.fall_seconds).map(route => route.tumble)

fn pressed_so_far() -> Map<Plot, List<Apple>> {
  var pressed = Map<Plot, List<Apple>>()
  for tumble in @arrived {
    if tumble.fate is :pressed(press) { pressed.get_or_insert(press, []).push(tumble.apple) }
  }

  pressed
}

pub view PressTags() {
  live pressed = if almanac.is_running { pressed_so_far() } else { board.harvest.pressed }

  for press, apples in @pressed {
    taste = Blend.of(apples).taste()
    <g
      id="pressed-{press.name()}"
      class="press-tag is-{taste.name}"
      transform="{standing_on(press)} translate(0 29)"
    >
      <rect x="-34" y="-10" width="68" height="20" rx="10"/>
      <text>"{taste.title} {apples.size}"</text>
    </g>
  }
}

pub view GrassTags() {
  live heaps = heaps_of(if almanac.is_running { @arrived } else { board.harvest.tumbles })

  for plot, count in @heaps {
    down = if is_raised(plot, @heaps) { -24 } else { 29 }
    <g
      id="lost-{plot.name()}"
      class="grass-tag"
      transform="{standing_on(plot)} translate(0 {down})"
    >
      <rect x="-26" y="-9" width="52" height="18"/>
      <text>"{count} lost"</text>
    </g>
  }
}

// At the edge of the hill, apples can stop at a tree, which has its own tag at its foot. So their
// tag is raised, and any that's just above it has to make way in turn.
fn is_raised(plot: Plot, heaps: Map<Plot, Int>) -> Bool {
  board.orchard.get(plot) is some(:tree(_))
    or (plot.toward(:down) is some(below) and heaps.has(below) and is_raised(below, heaps))
}
