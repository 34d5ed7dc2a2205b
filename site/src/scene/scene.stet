// The picture of the hill, in layers from the back to the front.
import ../almanac
import ../board
import ../hands
import ../rules/orchard { Piece }
import ../rules/plots { Plot, all_plots }
import ./apples { Tracks, Tumbling, Windfalls }
import ./backdrop { Backdrop }
import ./bees { Bees, Ranges, Threads }
import ./markers { Markers }
import ./perspective { Point, height, plot_at, standing_on, width }
import ./sprites { Sprite }
import ./tags { Tags }
import ./targets { Targets }

const back_to_front = all_plots.sorted_by(plot => plot.depth())

pub view Scene() {
  // A finger scrolls the page unless it holds a piece. Chromium ignores `touch-action` on a shape.
  <svg
    class="scene in-{almanac.season.name}"
    class.running={almanac.is_running}
    viewBox="0 0 {width} {height}"
    role="group"
    aria-label="The hill"
    on.touchmove={if hands.is_holding_piece { event.prevent_default() }}
    on.pointermove={if hands.grabbed is not none { hands.drag_over(event.id, plot_under(event)) }}
  >
    <g aria-hidden="true">
      <Backdrop/>
      if almanac.season == :spring { <Ranges/> }
      if not almanac.is_running {
        <Tracks/>
        <Threads weeks={almanac.blossom_weeks}/>
      }
      <Pieces/>
      if almanac.apples_are_falling {
        <Tumbling seconds={almanac.fall_seconds}/>
      } else if almanac.season == :fall {
        <Windfalls/>
      }
      <Bees weeks={almanac.blossom_weeks}/>
      <Markers/>
    </g>
    if not almanac.is_running { <Targets/> }
    <Tags/>
  </svg>
}

fn plot_under(event: PointerEvent) -> Plot? {
  scale = width / event.width
  plot_at(Point { x: event.x * scale, y: event.y * scale })
}

view Pieces() {
  for plot in back_to_front key plot.name() {
    if board.orchard.get(plot) is some(piece) { <Standing plot={plot} piece={piece}/> }
  }
  if hands.preview() is some((plot, piece)) {
    <g class="preview" transform={standing_on(plot)}><Sprite piece={piece}/></g>
  }
}

view Standing(plot: Plot, piece: Piece) {
  live is_in_blossom =
    piece is :tree(variety) and almanac.blossom_weeks.any(week => variety.blooms_in(week))

  // Once the apples begin to fall, Tumbling draws them all, even those that still hang.
  live apples = if @is_in_blossom or almanac.apples_are_falling {
    0
  } else {
    almanac.crop_so_far(plot)
  }

  live is_old = board.plan.fixed.has(plot)

  <g
    id="piece-{plot.name()}"
    class.lifted={hands.dragged_from == plot and not @is_old}
    transform={standing_on(plot)}
  >
    if @is_old and piece is not :boulder | :long_grass {
      <ellipse class="stone-ring" cy="20" rx="31" ry="10"/>
    }
    <g class="sprouting"><Sprite piece={piece} is_in_blossom={@is_in_blossom} apples={@apples}/></g>
  </g>
}
