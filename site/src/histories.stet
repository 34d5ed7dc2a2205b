// Each hill's Undo and Redo, which last until the page is reloaded.
import extra/undo
import ./estate
import ./rules/designs { Puzzle }
import ./rules/hills { Hill, HillId }
import ./rules/plans { Plan }
import ./saves

var steps = Map<HillId, undo.History<Plan>>()

// Each hill as its latest step left it, which is where its history starts from.
data Standing { puzzle: Puzzle, plan: Plan, flips: Int }

var standings = Map<HillId, Standing>()

fn standing(hill: Hill, plan: Plan) -> Standing {
  Standing { puzzle: hill.design.puzzle, plan, flips: saves.flips_of(hill.id) }
}

pub fn can_undo(id: HillId) -> Bool { @steps.get(id) is some(history) and history.can_undo() }

pub fn can_redo(id: HillId) -> Bool { @steps.get(id) is some(history) and history.can_redo() }

// Changes a hill's plan, as one step. A change that leaves it as it was is no step.
pub fn change<E>(hill: Hill, edit plan: Plan, make_change: fn(edit Plan) fails E) fails E {
  before = copy plan
  make_change(edit plan)
  if plan == before { return }
  @steps.get_or_insert(hill.id, undo.History<Plan>.new()).record(before)
  @standings[hill.id] = standing(hill, plan)
}

pub fn step_back(hill: Hill, edit plan: Plan) {
  if edit @steps.get(hill.id) is some(history) and history.undo(edit plan) {
    @standings[hill.id] = standing(hill, plan)
  }
}

pub fn step_forward(hill: Hill, edit plan: Plan) {
  if edit @steps.get(hill.id) is some(history) and history.redo(edit plan) {
    @standings[hill.id] = standing(hill, plan)
  }
}

// If another tab has planted a hill, its history has to go, or Undo would erase that work. So it
// does if the hill's puzzle has changed, or it has been flipped or deleted.
pub fn follow_saves() {
  @steps.retain(
    (id, _) => @standings.get(id) == estate.find(id).map(it => standing(it, saves.plan_of(it)))
  )
}
