// The hill that's being played, and all that follows from what's planted on it.
import json { Json }
import storage
import extra/undo
import ./estate
import ./rules/designs { Puzzle }
import ./rules/harvest { gather }
import ./rules/hills { Hill, HillId }
import ./rules/made { MadeHill }
import ./rules/mirror { mirrored }
import ./rules/orchard { Orchard, read_orchard, write_orchard }
import ./rules/orders { ribbon_for }
import ./rules/plans { Plan }
import ./rules/plots { Plot, all_plots }
import ./saves

// Earlier versions saved every planting here, under its hill's name. One counts until its hill is
// planted again.
data SavedPlans { hills: Map<Text, Text> = Map() }
SavedPlans is Json

live old_plans = storage.slot("plans", SavedPlans {}, on.outside_change: catch_up())
live saved_hill = storage.slot("hill", Text())

pub var hill = estate.named(@saved_hill.value)
pub var plan = saved_plan(@hill)
var histories = Map<HillId, undo.History<Plan>>()

// Each hill as this tab last saved it, which is where its history starts from.
data Standing { puzzle: Puzzle, plan: Plan, flips: Int }

var last_saved = Map<HillId, Standing>()

// Whatever a save, a link, the cellar or Undo brings back, it has this hill's ground and shed.
tested claim @plan.fixed == @hill.design.puzzle.ground and @plan.stock == @hill.design.puzzle.stock

// What's on show is what a reload, or another tab, would find.
tested claim @hill == estate.find(@hill.id) and @plan == saved_plan(@hill)

pub live orchard = @plan.orchard()
pub live harvest = gather(@orchard)
pub live orders = @hill.design.puzzle.orders
pub live ribbon = ribbon_for(@orders, @harvest)
pub live can_undo = @histories.get(@hill.id) is some(history) and history.can_undo()
pub live can_redo = @histories.get(@hill.id) is some(history) and history.can_redo()

pub fn go_to(chosen: HillId) {
  if chosen == @hill.id { return }
  hear_other_tabs()
  @hill = estate.find(chosen) else return
  @plan = saved_plan(@hill)
  @saved_hill.set(chosen.name())
}

// Changes the newest plan, as one step that can be undone.
pub fn change<E>(make_change: fn(edit Plan) fails E) fails E {
  if not is_still_on(@hill.id) { return }
  var changed = copy @plan
  make_change(edit changed)
  if changed == @plan { return }
  @histories.get_or_insert(@hill.id, undo.History<Plan>.new()).record(@plan)
  @plan = changed
  save()
}

// Whether the player has planted something on that hill which this plan would replace.
pub fn would_lose_work(target: Hill, replacement: Plan) -> Bool {
  hear_other_tabs()
  current = saved_plan(target)
  current != target.first_plan() and current != replacement
}

// Goes to a hill, and puts a whole plan in place of the one that's there. Returns false, and does
// nothing, if the hill is no longer as it was.
pub fn replant(target: Hill, replacement: Plan) -> Bool {
  hear_other_tabs()
  if estate.find(target.id) != target { return false }
  go_to(target.id)
  change(it => it = copy replacement)
  true
}

pub fn step_back() {
  if not is_still_on(@hill.id) { return }
  if edit @histories.get(@hill.id) is some(history) and history.undo(edit @plan) { save() }
}

pub fn step_forward() {
  if not is_still_on(@hill.id) { return }
  if edit @histories.get(@hill.id) is some(history) and history.redo(edit @plan) { save() }
}

// Goes to a hill, and digs up all that the player has planted there.
pub fn clear(target: Hill) {
  go_to(target.id)
  if @hill.id == target.id { change(it => it = Plan(it.fixed, it.stock)) }
}

// The plots whose pieces would have to go, if a hill were changed to this.
pub fn displaced(target: Hill, puzzle: Puzzle) -> List<Plot> {
  planted = saved_plan(target).planted
  kept = puzzle.bare_plan().salvaged(planted).planted
  all_plots.filter(plot => planted.has(plot) and not kept.has(plot))
}

// The planting is saved first. What's left of it fits the hill both before and after, so neither
// another tab nor a save that fails can find the two at odds.
pub fn revise(target: Hill, drafted: MadeHill) {
  write_plan(target.id, drafted.design.puzzle.bare_plan().salvaged(saved_plan(target).planted))
  estate.revise(target.id, drafted)
  catch_up()
}

// Returns false if another tab has deleted the hill on show.
pub fn flip() -> Bool {
  // Rule 12. It writes over no hill's planting.
  claim never uses write_plan

  if not is_still_on(@hill.id) { return false }
  estate.flip(@hill.id)
  catch_up()
  true
}

pub fn delete(target: Hill) {
  if target.id is :original(_) { return }
  estate.remove(target.id)
  saves.save(:planting, target.id, none)
  catch_up()
}

// Word of another tab's save can come late. This looks for one now, so that a change never starts
// from a stale plan.
pub fn hear_other_tabs() {
  saves.read_again()
  catch_up()
}

// If another tab has deleted the hill, what was meant for it mustn't be done to Home Farm.
fn is_still_on(take shown: HillId) -> Bool {
  hear_other_tabs()
  @hill.id == shown
}

fn save() {
  @last_saved[@hill.id] = standing(@hill, @plan)
  write_plan(@hill.id, @plan)
}

fn standing(of: Hill, its_plan: Plan) -> Standing {
  Standing { puzzle: of.design.puzzle, plan: its_plan, flips: estate.flips_of(of.id) }
}

// A planting is saved the way round that its hill was before any flip. So a flip is a single save,
// and neither another tab nor a save that fails can find the ground and the planting at odds.
fn mirrored_if_flipped(id: HillId, planted: Orchard) -> Orchard {
  if estate.flips_of(id) % 2 == 0 { planted } else { mirrored(planted) }
}

fn write_plan(id: HillId, written: Plan) {
  saves.save(:planting, id, write_orchard(mirrored_if_flipped(id, written.planted)))
}

fn saved_plan(wanted: Hill) -> Plan {
  name = wanted.id.name()
  own_save = saves.plantings.get(name)
  text = own_save else @old_plans.value.hills.get(name) else return wanted.first_plan()
  planted = mirrored_if_flipped(wanted.id, read_orchard(text) else return wanted.first_plan())
  bare = wanted.design.puzzle.bare_plan()

  // One tab may have planted a made hill just as another changed it.
  if wanted.id is :made(_) and own_save is not none { return bare.salvaged(planted) }
  bare.replanted(planted) else wanted.first_plan()
}

// If another tab has planted a hill, its history has to go, or Undo would erase that work. So it
// does if the hill's puzzle has changed, or it has been flipped. A hill that's deleted gives way
// to Home Farm.
fn catch_up() {
  @histories.retain(
    (id, _) => @last_saved.get(id) == estate.find(id).map(it => standing(it, saved_plan(it)))
  )
  listed = estate.named(@hill.id.name())
  if listed != @hill { @hill = listed }
  latest = saved_plan(@hill)
  if latest != @plan { @plan = latest }
}

task follow_hills {
  restart on estate.hills, estate.flips, saves.plantings

  catch_up()
}
