// The layer of the picture that takes the pointer, which is an invisible button for each plot.
import ../almanac
import ../board
import ../hands
import ../rules/plots { Plot, all_plots }
import ../wording { title_of }
import ./perspective { outline }

// The hill is one stop for the Tab key, which comes back to the plot that last had the focus.
var tab_stop = Plot { column: 5, row: 0 }

// These go while a year runs, so the plot that it began on takes the focus back afterward.
pub view Targets() {
  <g on.pointerleave={hands.point_at(none)}>
    for i, plot in all_plots key i { <Target plot={plot}/> }
  </g>
}

view Target(plot: Plot) {
  // With a handler for moves, it keeps the pointer during a drag. They bubble up to the scene.
  <path
    id="plot-{plot.name()}"
    class="target"
    class.pointed={hands.pointed == plot}
    class.movable={board.plan.planted.has(plot)}
    d={outline(plot)}
    role="button"
    tabindex={if plot == @tab_stop { 0 } else { -1 }}
    autofocus={almanac.phase == :planning and almanac.begun_on == plot}
    aria-label="{plot.name()}: {title_of(board.orchard.get(plot))}"
    on.pointerenter={hands.point_at(plot)}
    on.pointerdown={if event.button == 0 { hands.grab(event.id, plot) }}
    on.pointermove={}
    on.pointerup={hands.let_go(event.id)}
    on.pointercancel={hands.abandon_drag()}
    on.click={hands.click(plot)}
    on.contextmenu.prevent={if not event.touch { hands.dig_up(plot) }}
    on.focus={
      @tab_stop = plot
      hands.point_at(plot)
    }
    on.keydown={press_key(plot, event)}
  />
}

fn press_key(plot: Plot, event: KeyEvent) {
  if event.alt or event.ctrl or event.meta { return }
  match event.key {
    "ArrowLeft" => focus_on(plot.column - 1, plot.row)
    "ArrowRight" => focus_on(plot.column + 1, plot.row)
    "ArrowUp" => focus_on(plot.column, plot.row - 1)
    "ArrowDown" => focus_on(plot.column, plot.row + 1)
    "Enter" | " " => if not event.repeat { hands.use_tool(plot) }
    "Delete" | "Backspace" => if not event.repeat { hands.dig_up(plot) }
    else => return
  }

  event.prevent_default()
}

fn focus_on(column: Int, row: Int) {
  if Plot.at(column, row) is some(plot) { Window.focus("plot-{plot.name()}") }
}

pub fn plot_in_focus() -> Plot? {
  (id, _) = try Window.find(".target:focus", "id").first()
  Plot.from_name(try id.strip_prefix("plot-"))
}
