// What the picture shows and the hands work on. That's the ground of the hill that's being made, if
// there is one, and otherwise the game.
import ./game
import ./making
import ./rules/harvest { gather }
import ./rules/plans { Plan }
import ./scene/routes { routes_of }

pub live plan = if making.is_open { making.ground } else { game.plan }
pub live orchard = @plan.orchard()
pub live harvest = if making.is_open { gather(@orchard) } else { game.harvest }
pub live routes = routes_of(@harvest.tumbles)
pub live can_undo = if making.is_open { making.can_undo } else { game.can_undo }
pub live can_redo = if making.is_open { making.can_redo } else { game.can_redo }

pub fn change<E>(make_change: fn(edit Plan) fails E) fails E {
  if making.is_open { making.change_ground(make_change) } else { game.change(make_change) }
}

pub fn step_back() {
  if making.is_open { making.step_back() } else { game.step_back() }
}

pub fn step_forward() {
  if making.is_open { making.step_forward() } else { game.step_forward() }
}
