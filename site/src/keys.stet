// The keyboard's shortcuts. The help sheet is drawn from the same list.
import widgets/shortcuts { Command }
import ./almanac
import ./board
import ./hands { Tool }
import ./rules/orchard { Piece }
import ./wording { title_of }

pub type Action = pick(Tool) | turn_season | run_year | stop | undo | redo

fn picking(piece: Piece, keys: shortcuts.Keys) -> Command<Action> {
  Command { id: Action.pick(:plant(piece)), label: title_of(piece), keys }
}

pub const commands: List<Command<Action>> = [
  picking(:tree(:dawn_blush), "1"),
  picking(:tree(:rusty_monk), "2"),
  picking(:tree(:green_vixen), "3"),
  picking(:tree(:honey_bell), "4"),
  picking(:tree(:crowheart), "5"),
  picking(:tree(:frost_nip), "6"),
  picking(:hive, "h"),
  picking(:hedge(:left), "l"),
  picking(:hedge(:right), "r"),
  picking(:press, "p"),
  picking(:boulder, "b"),
  picking(:long_grass, "g"),
  Command { id: Action.pick(:spade), label: "Spade", keys: "d" },
  Command { id: Action.turn_season, label: "Spring or fall", keys: "s" },
  Command { id: Action.run_year, label: "Run or skip the year", keys: "y" },
  Command { id: Action.stop, label: "Stop a year or a drag", keys: "escape" },
  Command { id: Action.undo, label: "Undo", keys: "mod+z" },
  Command { id: Action.redo, label: "Redo", keys: "mod+shift+z" },
]

var listener = shortcuts.Listener()

// It's apart from `press`, so that the proofs of app.stet's claims needn't look into the list.
fn action_for(event: KeyEvent) -> Action? { @listener.press(event, commands) }

pub fn press(event: KeyEvent) {
  chosen = action_for(event) else return
  match chosen {
    :pick(tool) => if hands.can_pick(tool) { hands.pick(tool) }
    :turn_season => almanac.look_at(if almanac.season == :spring { :fall } else { :spring })
    :run_year => if not event.repeat { almanac.run_or_skip() }
    :stop => {
      hands.abandon_drag()
      almanac.back_to_planning()
    }
    :undo => board.step_back()
    :redo => board.step_forward()
  }
}
