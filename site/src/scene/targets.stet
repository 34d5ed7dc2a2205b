// The top layer of the picture, which is an invisible button for each plot.
import ../game
import ../hands
import ../rules/plots { Plot, all_plots }
import ../wording { title_of }
import ./perspective { outline }

pub view Targets() {
  <g on.pointerleave={hands.point_at(none)}>
    for i, plot in all_plots key i { <Target plot={plot}/> }
  </g>
}

view Target(plot: Plot) {
  // With a handler for moves, it keeps the pointer during a drag. They bubble up to the scene.
  <path
    id="plot-{plot.name()}"
    class="target"
    class.pointed={hands.pointed == plot}
    class.movable={game.plan.planted.has(plot)}
    d={outline(plot)}
    role="button"
    tabindex="0"
    aria-label="{plot.name()}: {title_of(game.orchard.get(plot))}"
    on.pointerenter={hands.point_at(plot)}
    on.pointerdown={if event.button == 0 { hands.grab(plot) }}
    on.pointermove={}
    on.pointerup={hands.let_go(plot)}
    on.pointercancel={hands.abandon_drag()}
    on.click={hands.click(plot)}
    on.contextmenu.prevent={if not event.touch { hands.dig_up(plot) }}
    on.keydown.enter={hands.use_tool(plot)}
    on.keydown.space.prevent={hands.use_tool(plot)}
  />
}
