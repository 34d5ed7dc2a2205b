// The hill that's being played, and all that follows from what's planted on it.
import extra/undo
import ./rules/harvest { gather }
import ./scene/routes { routes_of }
import ./rules/hills { Hill, first_plan }
import ./rules/plans { Plan }

pub var hill = Hill.home_farm
pub var plan = first_plan(:home_farm)
var history = undo.History<Plan>.new()

pub live orchard = @plan.orchard()
pub live harvest = gather(@orchard)
pub live routes = routes_of(@harvest.tumbles)
pub live can_undo = @history.can_undo()
pub live can_redo = @history.can_redo()

// Makes this the plan, as one step that can be undone.
pub fn adopt(changed: Plan) {
  if changed == @plan { return }
  @history.record(@plan)
  @plan = changed
}

pub fn step_back() { @history.undo(edit @plan) }

pub fn step_forward() { @history.redo(edit @plan) }

pub fn clear() { adopt(Plan(@plan.fixed, @plan.stock)) }
