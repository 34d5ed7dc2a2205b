// The small numbers that are pinned to things on the hill.
import ../game
import ../rules/pollination { crop }
import ./perspective { standing_on }

pub view CropTags() {
  for plot, piece in game.orchard {
    :tree(variety) = piece else continue
    apples = crop(game.orchard, plot)
    <g
      id="crop-{plot.name()}"
      class="crop-tag is-{variety.name}"
      class.bare={apples == 0}
      transform="{standing_on(plot)} translate(22 13)"
    >
      <circle r="11.5"/>
      <text>{apples}</text>
    </g>
  }
}
