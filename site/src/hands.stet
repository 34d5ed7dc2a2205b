// What the player is holding and pointing at, and what a click on the hill does.
import widgets/toasts
import ./almanac
import ./game
import ./rules/orchard { Piece }
import ./rules/plans { Refusal }
import ./rules/plots { Plot }
import ./wording { explain_refusal }

pub type Tool = plant(Piece) | spade

pub var tool = Tool.plant(:hive)
pub var pointed: Plot? = none

// What a click would plant, and where.
pub fn preview() -> (Plot, Piece)? {
  if almanac.is_running { return none }
  plot = try @pointed
  :plant(piece) = @tool else return none
  if game.orchard.has(plot) or game.plan.remaining(piece) == 0 { none } else { (plot, piece) }
}

// The hill turns to the season in which the new tool matters.
pub fn pick(picked: Tool) {
  @tool = picked
  if picked is :plant(piece) {
    almanac.look_at(if piece is :tree(_) | :hive { :spring } else { :fall })
  }
}

// The next hill's shed may not have the tool that was in hand.
task arrive_at_hill {
  restart on game.hill

  pick(:plant(if game.plan.offers(:hive) { :hive } else { :tree(:dawn_blush) }))
  @pointed = none
}

pub fn point_at(plot: Plot?) { @pointed = plot }

pub fn use_tool(plot: Plot) {
  @pointed = plot
  match @tool {
    :spade => dig_up(plot)
    :plant(piece) => plant(plot, piece)
  }
}

// A click on a plot that's taken only turns a hedge, so any other piece can be looked at safely.
fn plant(plot: Plot, piece: Piece) {
  var plan = copy game.plan
  if game.orchard.has(plot) {
    plan.turn_hedge(plot)
  } else {
    plan.place(plot, piece) catch refusal { return refuse(refusal) }
  }

  game.adopt(plan)
}

pub fn dig_up(plot: Plot) {
  var plan = copy game.plan
  _ = plan.dig_up(plot) catch refusal { return refuse(refusal) }
  game.adopt(plan)
}

fn refuse(refusal: Refusal) { toasts.show(explain_refusal(refusal), duration: 3s) }
