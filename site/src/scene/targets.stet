// The top layer of the picture, which is an invisible button for each plot.
import ../game
import ../hands
import ../rules/plots { Plot, all_plots }
import ../wording { title_of }
import ./perspective { outline }

pub view Targets() {
  <g on.pointerleave={hands.point_at(none)}>
    for i, plot in all_plots key i { <Target plot={plot}/> }
  </g>
}

view Target(plot: Plot) {
  <path
    id="plot-{plot.name()}"
    class="target"
    class.pointed={hands.pointed == plot}
    d={outline(plot)}
    role="button"
    tabindex="0"
    aria-label="{plot.name()}: {title_of(game.orchard.get(plot))}"
    on.pointerenter={hands.point_at(plot)}
    on.click={hands.use_tool(plot)}
    on.keydown.enter={hands.use_tool(plot)}
    on.keydown.space.prevent={hands.use_tool(plot)}
  />
}
