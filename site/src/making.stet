// The hill that's being made or changed. Nothing else changes until it's saved.
import router
import extra/undo
import widgets/dialog
import widgets/toasts
import ./estate
import ./game
import ./other_tabs
import ./rules/drafts { Draft }
import ./rules/hills { Hill }
import ./rules/made { MadeHill }
import ./rules/mirror { mirrored }
import ./rules/orchard { Orchard, read_orchard, write_orchard }
import ./rules/plans { Plan }
import ./rules/plots { Plot }
import ./saves
import ./wording { in_a_list }

pub var is_open = false
pub var draft = Draft.blank()
var starting_point = Draft.blank()

// It's none if Save will add a new hill.
pub var changing: Hill? = none

// How many of that hill's flips the draft has followed.
var flips = 0

// A field says what's wrong with it only once Save has been refused.
pub var shows_faults = false

// Undo is for the ground, since a field has its own.
var history = undo.History<Text>.new()

// This comes between the draft and the ground, so that typing doesn't work the year out again.
live written_ground = @draft.ground

pub live ground = Plan.of_ground(read_ground(@written_ground))

pub live can_undo = @history.can_undo()
pub live can_redo = @history.can_redo()
live has_changes = @is_open and @draft != @starting_point

fn read_ground(text: Str) -> Orchard { read_orchard(text) else panic("the ground can't be read") }

pub fn begin_changing(hill: Hill) {
  begin(Draft.of(hill.design))
  @changing = hill
  @flips = saves.flips_of(hill.id)
}

pub fn begin(start: Draft) {
  @changing = none
  @draft = start
  @starting_point = start
  @shows_faults = false
  @history.clear()
  @is_open = true
}

pub fn fill_in(make_change: fn(edit Draft)) { make_change(edit @draft) }

pub fn change_ground<E>(make_change: fn(edit Plan) fails E) fails E {
  var changed = copy @ground
  make_change(edit changed)
  @history.change(edit @draft.ground, it => it = write_orchard(changed.planted))
}

pub fn step_back() { @history.undo(edit @draft.ground) }

pub fn step_forward() { @history.redo(edit @draft.ground) }

// Returns false if the draft is outside the limits. Another tab may act while the question is open,
// so after a yes it starts again, and asks again if other pieces would go.
pub fn save() -> Bool {
  var agreed = List<Plot>()
  loop {
    other_tabs.catch_up()
    if not @is_open { return true }
    drafted = MadeHill.of(@draft) else {
      @shows_faults = true
      return false
    }

    if @changing is some(hill) {
      displaced = game.displaced(hill, drafted.design.puzzle)
      if not displaced.is_empty() and displaced != agreed {
        if not await may_dig_up(displaced) { return true }
        agreed = displaced
        continue
      }

      game.revise(hill, drafted)
    } else {
      game.go_to(saves.add_hill(drafted))
    }

    close()
    return true
  }
}

fn may_dig_up(plots: [Plot]) -> Bool {
  await dialog.confirm(
    "Dig up {in_a_list(plots.map(plot => plot.name()))}?",
    detail: "The changed hill has no room for what you've planted there.",
    accept: "Dig up and save",
    decline: "Keep working",
    is_destructive: true,
  )
}

// This is for other_tabs.stet. Without it, Save would put back what another tab has changed.
pub fn follow_saves() {
  if not @is_open { return }
  before = copy @changing else return
  @changing = estate.find(before.id)
  after = @changing else {
    if not @has_changes { return close() }
    toasts.show("Another tab has deleted this hill. Save will add it again.", kind: :warning)
    return
  }

  follow_flips(saves.flips_of(after.id))
  own_ground = copy @draft.ground
  @draft.follow(@starting_point, Draft.of(after.design))
  @starting_point = Draft.of(after.design)
  if @draft.ground != own_ground { @history.clear() }
}

// The planting turns with each flip, so the ground that will be saved under it has to.
fn follow_flips(latest: Int) {
  if latest == @flips { return }
  if (latest - @flips) % 2 != 0 {
    @draft.ground = write_orchard(mirrored(read_ground(@draft.ground)))
    @starting_point.ground = write_orchard(mirrored(read_ground(@starting_point.ground)))
  }

  @flips = latest
  @history.clear()
}

const leaving_question = "Leave without saving?"

pub fn leave() {
  may_leave = not @has_changes
    or await dialog.confirm(
      leaving_question,
      detail: "Your changes to this hill will be lost.",
      accept: "Leave",
      decline: "Keep working",
      is_destructive: true,
    )
  if may_leave { close() }
}

fn close() {
  @is_open = false
  Window.focus("order-book")
}

task guard_changes {
  run while @has_changes

  await router.ask_before_leaving(leaving_question)
}
