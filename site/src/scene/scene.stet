// The picture of the hill, in layers from the back to the front.
import ../almanac
import ./apples { Tracks, Windfalls }
import ../rules/pollination { crop }
import ./bees { Bees, Ranges, Threads }
import ./tags { CropTags, PressTags }
import ../rules/varieties { all_weeks }
import ../hands
import ./targets { Targets }
import ../game
import ../rules/plots { all_plots }
import ./backdrop { Backdrop }
import ./perspective { height, standing_on, width }
import ./sprites { Sprite }

const back_to_front = all_plots.sorted_by(plot => plot.depth())

pub view Scene() {
  <svg
    class="scene in-{almanac.season.name}"
    viewBox="0 0 {width} {height}"
    role="group"
    aria-label="The hill"
  >
    <Backdrop/>
    if almanac.season == :spring {
      <Ranges/>
      <Threads weeks={all_weeks}/>
    }
    <Tracks/>
    <Pieces/>
    if almanac.season == :fall { <Windfalls/> }
    if hands.preview() is some((plot, piece)) {
      <g class="preview" transform={standing_on(plot)}><Sprite piece={piece}/></g>
    }
    <CropTags/>
    <PressTags pressed={game.harvest.pressed}/>
    if almanac.season == :spring { <Bees weeks={all_weeks}/> }
    <Targets/>
  </svg>
}

view Pieces() {
  for plot in back_to_front key plot.name() {
    if game.orchard.get(plot) is some(piece) {
      <g id="piece-{plot.name()}" transform={standing_on(plot)}>
        <g class="sprouting">
          <Sprite
            piece={piece}
            is_in_blossom={almanac.season == :spring}
            apples={if almanac.season == :fall { crop(game.orchard, plot) } else { 0 }}
          />
        </g>
      </g>
    }
  }
}
