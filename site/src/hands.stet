// What the player is holding and pointing at, and what a click or a drag on the hill does.
import widgets/toasts
import ./almanac
import ./board
import ./game
import ./rules/orchard { Piece }
import ./rules/plans { Refusal }
import ./rules/plots { Plot }
import ./rules/varieties { Variety }
import ./wording { explain_refusal }

pub type Tool = plant(Piece) | spade

pub var tool = Tool.plant(:hive)
pub var pointed: Plot? = none

// A press becomes a drag when the pointer leaves its plot. It's spent once it has been dropped or
// called off, and the click that the browser then sends to that plot mustn't use the tool.
type Grip = free | pressing(Plot) | dragging(Plot) | spent(Plot)

var grip = Grip.free

// The mouse, pen or finger that made the press.
var gripping_pointer = 0

pub live grabbed: Plot? = if @grip is :pressing(plot) | :dragging(plot) { plot } else { none }
pub live is_holding_piece = @grabbed is some(plot) and board.plan.planted.has(plot)
pub live dragged_from: Plot? = if @grip is :dragging(plot) { plot } else { none }

// What a click or a drop would put on the hill, and where.
pub fn preview() -> (Plot, Piece)? {
  if almanac.is_running { return none }
  plot = try @pointed
  if board.orchard.has(plot) { return none }
  if @dragged_from is some(from) { return (plot, try board.plan.planted.get(from)) }

  :plant(piece) = @tool else return none
  if board.plan.remaining(piece) == 0 { none } else { (plot, piece) }
}

pub fn can_pick(wanted: Tool) -> Bool {
  :plant(piece) = wanted else return true
  board.plan.offers(piece)
}

// The hill turns to the season in which the new tool matters.
pub fn pick(picked: Tool) {
  @tool = picked
  if picked is :plant(piece) {
    almanac.look_at(if piece is :tree(_) | :hive { :spring } else { :fall })
  }
}

// The next hill's shed may not have the tool that was in hand.
task arrive_at_hill {
  restart on game.hill.id, board.plan.stock

  first_choices =
    [Piece.hive] + Variety.all.map(variety => Piece.tree(variety)) + [Piece.hedge(:left), :press]
  pick(
    if first_choices.first_where(piece => board.plan.offers(piece)) is some(piece) {
      :plant(piece)
    } else {
      :spade
    }
  )
  @pointed = none
}

pub fn point_at(plot: Plot?) { @pointed = plot }

pub fn click(plot: Plot) {
  if @grip != :spent(plot) { use_tool(plot) }
  @grip = :free
}

pub fn use_tool(plot: Plot) {
  @pointed = plot
  match @tool {
    :spade => dig_up(plot)
    :plant(piece) => plant(plot, piece)
  }
}

// A click on a plot that's taken only turns a hedge, so any other piece can be looked at safely.
fn plant(plot: Plot, piece: Piece) {
  board.change(plan => {
    if plan.at(plot) is none { plan.place(plot, piece) } else { plan.turn_hedge(plot) }
  }) catch refusal {
    refuse(refusal)
  }
}

pub fn dig_up(plot: Plot) {
  board.change(plan => { _ = plan.dig_up(plot) }) catch refusal { refuse(refusal) }
}

// Two fingers make a pinch, so a second one that lands or moves on the hill calls the drag off.
pub fn grab(pointer: Int, plot: Plot) {
  if @grabbed is not none and pointer != @gripping_pointer { return abandon_drag() }
  @grip = :pressing(plot)
  @gripping_pointer = pointer
}

pub fn drag_over(pointer: Int, plot: Plot?) {
  if pointer != @gripping_pointer { return abandon_drag() }
  @pointed = plot
  if @grip is :pressing(from) and plot != from { @grip = :dragging(from) }
}

pub fn let_go(pointer: Int) {
  if pointer != @gripping_pointer { return }
  if @grip is :pressing(_) { @grip = :free }
  from = @dragged_from else return
  @grip = :spent(from)
  if @pointed is some(to) and to != from { move(from, to) }
}

pub fn abandon_drag() {
  if @grabbed is some(plot) { @grip = :spent(plot) }
}

// After an Undo or another tab's change, the piece that was picked up may no longer be there.
task drop_stale_drag {
  restart on game.hill.id, board.plan, almanac.phase

  abandon_drag()
}

fn move(from: Plot, to: Plot) {
  if not board.orchard.has(from) { return }
  board.change(plan => plan.move(from, to)) catch refusal { refuse(refusal) }
}

fn refuse(refusal: Refusal) { toasts.show(explain_refusal(refusal), duration: 3s) }
