// The hill that's being played, and all that follows from what's planted on it.
import ./estate
import ./histories
import ./other_tabs
import ./rules/designs { Puzzle }
import ./rules/harvest { gather }
import ./rules/hills { Hill, HillId }
import ./rules/made { LostInMirror, MadeHill }
import ./rules/orders { ribbon_for }
import ./rules/plans { Plan }
import ./rules/plots { Plot, all_plots }
import ./saves

pub var hill = estate.find_or_home_farm(saves.last_chosen())
pub var plan = saves.plan_of(@hill)

// Whatever a save, a link, the cellar or Undo brings back, it has this hill's ground and shed.
tested claim @plan.fixed == @hill.design.puzzle.ground and @plan.stock == @hill.design.puzzle.stock

// What's on show is what a reload, or another tab, would find.
tested claim @hill == estate.find(@hill.id) and @plan == saves.plan_of(@hill)

pub live orchard = @plan.orchard()
pub live harvest = gather(@orchard)
pub live orders = @hill.design.puzzle.orders
pub live ribbon = ribbon_for(@orders, @harvest)
pub live can_undo = histories.can_undo(@hill.id)
pub live can_redo = histories.can_redo(@hill.id)

pub fn go_to(chosen: HillId) {
  if chosen == @hill.id { return }
  other_tabs.catch_up()
  @hill = estate.find(chosen) else return
  @plan = saves.plan_of(@hill)
  saves.remember_choice(chosen)
}

// Changes the newest plan, as one step that can be undone.
pub fn change<E>(make_change: fn(edit Plan) fails E) fails E {
  edit_and_save(it => histories.change(@hill, edit it, make_change))
}

pub fn step_back() { edit_and_save(it => histories.step_back(@hill, edit it)) }

pub fn step_forward() { edit_and_save(it => histories.step_forward(@hill, edit it)) }

fn edit_and_save<E>(make_change: fn(edit Plan) fails E) fails E {
  meant_for = copy @hill.id
  other_tabs.catch_up()

  // If another tab has deleted the hill, what was meant for it mustn't be done to Home Farm.
  if @hill.id != meant_for { return }
  var changed = copy @plan
  make_change(edit changed)
  if changed == @plan { return }
  @plan = changed
  saves.write_plan(@hill.id, @plan)
}

// Whether the player has planted something on that hill which this plan would replace.
pub fn would_lose_work(target: Hill, replacement: Plan) -> Bool {
  current = saves.plan_of(target)
  current != target.first_plan() and current != replacement
}

// Goes to a hill, and puts a whole plan in place of the one that's there. Returns false, and does
// nothing, if the hill is no longer as it was.
pub fn replant(target: Hill, replacement: Plan) -> Bool {
  other_tabs.catch_up()
  if estate.find(target.id) != target { return false }
  go_to(target.id)
  change(it => it = copy replacement)
  true
}

// Goes to a hill, and digs up all that the player has planted there.
pub fn clear(target: Hill) {
  go_to(target.id)
  if @hill.id == target.id { change(it => it = Plan(it.fixed, it.stock)) }
}

// The plots whose pieces would have to go, if a hill were changed to this.
pub fn displaced(target: Hill, puzzle: Puzzle) -> List<Plot> {
  planted = saves.plan_of(target).planted
  kept = puzzle.bare_plan().salvaged(planted).planted
  all_plots.filter(plot => planted.has(plot) and not kept.has(plot))
}

// The planting is saved first. What's left of it fits the hill both before and after, so neither
// another tab nor a save that fails can find the two at odds.
pub fn revise(target: Hill, drafted: MadeHill) {
  kept = drafted.design.puzzle.bare_plan().salvaged(saves.plan_of(target).planted)
  saves.write_plan(target.id, kept)
  estate.revise(target.id, drafted)
  other_tabs.catch_up()
}

// Another tab has deleted the hill, or a win wouldn't hold in the mirror.
pub type FlipRefusal = deleted | would_lose(LostInMirror)

// Flips the hill on show, or fails with a FlipRefusal.
pub fn flip() {
  // Rule 10. It writes over no hill's planting.
  claim never uses saves.write_plan

  meant_for = copy @hill.id
  other_tabs.catch_up()
  if @hill.id != meant_for { fail FlipRefusal.deleted }
  estate.flip(@hill.id) catch lost { fail FlipRefusal.would_lose(lost) }
  other_tabs.catch_up()
}

pub fn delete(target: Hill) {
  saves.remove_hill(target.id)
  other_tabs.catch_up()
}

// This is for other_tabs.stet. A hill that's deleted gives way to Home Farm.
pub fn follow_saves() {
  listed = estate.find_or_home_farm(@hill.id)
  if listed != @hill { @hill = listed }
  latest = saves.plan_of(@hill)
  if latest != @plan { @plan = latest }
}
