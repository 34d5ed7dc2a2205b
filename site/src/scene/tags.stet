// The small numbers that are pinned to things on the hill.
import ../almanac
import ../game
import ../rules/blends { Blend }
import ../rules/plots { Plot }
import ../rules/rolling { Apple }
import ./perspective { standing_on }

pub view CropTags() {
  for plot, piece in game.orchard {
    :tree(variety) = piece else continue
    apples = almanac.crop_so_far(plot)
    <g
      id="crop-{plot.name()}"
      class="crop-tag is-{variety.name}"
      class.bare={apples == 0}
      transform="{standing_on(plot)} translate(22 13)"
    >
      <circle r="11.5"/>
      <text>{apples}</text>
    </g>
  }
}

fn pressed_so_far() -> Map<Plot, List<Apple>> {
  var pressed = Map<Plot, List<Apple>>()
  for route in game.routes {
    if route.tumble.fate is :pressed(press) and route.arrival() <= almanac.fall_seconds {
      pressed.get_or_insert(press, []).push(route.tumble.apple)
    }
  }

  pressed
}

pub view PressTags() {
  live pressed = if almanac.is_running { pressed_so_far() } else { game.harvest.pressed }

  for press, apples in @pressed {
    taste = Blend.of(apples).taste()
    <g
      id="pressed-{press.name()}"
      class="press-tag is-{taste.name}"
      transform="{standing_on(press)} translate(0 29)"
    >
      <rect x="-34" y="-10" width="68" height="20" rx="10"/>
      <text>"{taste.title} {apples.size}"</text>
    </g>
  }
}
