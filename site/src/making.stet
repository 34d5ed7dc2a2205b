// The hill that's being made. Nothing else changes until it's saved.
import router
import extra/undo
import widgets/dialog
import ./estate
import ./game
import ./rules/drafts { Draft }
import ./rules/made { MadeHill }
import ./rules/orchard { read_orchard, write_orchard }
import ./rules/plans { Plan }

pub var is_open = false
pub var draft = Draft.blank()
var starting_point = Draft.blank()

// A field says what's wrong with it only once Save has been refused.
pub var shows_faults = false

// Undo is for the ground, since a field has its own.
var history = undo.History<Text>.new()

// This comes between the draft and the ground, so that typing doesn't work the year out again.
live written_ground = @draft.ground

pub live ground =
  Plan.of_ground(read_orchard(@written_ground) else panic("the ground can't be read"))

pub live can_undo = @history.can_undo()
pub live can_redo = @history.can_redo()
live has_changes = @is_open and @draft != @starting_point

pub fn begin(start: Draft) {
  @draft = start
  @starting_point = start
  @shows_faults = false
  @history.clear()
  @is_open = true
}

pub fn fill_in(make_change: fn(edit Draft)) { make_change(edit @draft) }

pub fn change_ground<E>(make_change: fn(edit Plan) fails E) fails E {
  var changed = copy @ground
  make_change(edit changed)
  @history.change(edit @draft.ground, it => it = write_orchard(changed.planted))
}

pub fn step_back() { @history.undo(edit @draft.ground) }

pub fn step_forward() { @history.redo(edit @draft.ground) }

// Returns false if the draft is outside the limits.
pub fn save() -> Bool {
  drafted = MadeHill.of(@draft) else {
    @shows_faults = true
    return false
  }

  game.go_to(estate.add(drafted))
  close()
  true
}

const leaving_question = "Leave without saving?"

pub fn leave() {
  may_leave = not @has_changes
    or await dialog.confirm(
      leaving_question,
      detail: "Your changes to this hill will be lost.",
      accept: "Leave",
      decline: "Keep working",
      is_destructive: true,
    )
  if may_leave { close() }
}

fn close() {
  @is_open = false
  Window.focus("order-book")
}

task guard_changes {
  run while @has_changes

  await router.ask_before_leaving(leaving_question)
}
