// The picture of the hill, in layers from the back to the front.
import ./bees { Bees, Ranges, Threads }
import ./tags { CropTags }
import ../rules/varieties { all_weeks }
import ../hands
import ./targets { Targets }
import ../game
import ../rules/plots { all_plots }
import ./backdrop { Backdrop }
import ./perspective { height, standing_on, width }
import ./sprites { Sprite }

const back_to_front = all_plots.sorted_by(plot => plot.depth())

pub view Scene() {
  <svg class="scene in-spring" viewBox="0 0 {width} {height}" role="group" aria-label="The hill">
    <Backdrop/>
    <Ranges/>
    <Threads weeks={all_weeks}/>
    <Pieces/>
    if hands.preview() is some((plot, piece)) {
      <g class="preview" transform={standing_on(plot)}><Sprite piece={piece}/></g>
    }
    <CropTags/>
    <Bees weeks={all_weeks}/>
    <Targets/>
  </svg>
}

view Pieces() {
  for plot in back_to_front key plot.name() {
    if game.orchard.get(plot) is some(piece) {
      <g id="piece-{plot.name()}" transform={standing_on(plot)}>
        <g class="sprouting"><Sprite piece={piece}/></g>
      </g>
    }
  }
}
