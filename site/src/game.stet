// The hill that's being played, and all that follows from what's planted on it.
import json { Json }
import storage
import extra/undo
import ./rules/harvest { gather }
import ./rules/hills { Original, bare_plan, first_plan, orders_of, read_plan }
import ./rules/orchard { write_orchard }
import ./rules/orders { ribbon_for }
import ./rules/plans { Plan }
import ./scene/routes { routes_of }

// This has what's planted on each hill, written out under the hill's name.
data SavedPlans { hills: Map<Text, Text> = Map() }
SavedPlans is Json

live saved_plans = storage.slot("plans", SavedPlans {}, on.outside_change: catch_up())
live saved_hill = storage.slot("hill", Text())

pub var hill = Original.from_name(@saved_hill.value) else :home_farm
pub var plan = saved_plan(@hill)
var histories = Map<Original, undo.History<Plan>>()

// Each hill as this tab last saved it, which is where its history starts from.
var last_saved = Map<Original, Plan>()

// Whatever a save, a link, the cellar or Undo brings back, it has this hill's ground and shed.
tested claim @plan.fixed == bare_plan(@hill).fixed and @plan.stock == bare_plan(@hill).stock

// What's on show is what a reload, or another tab, would find.
tested claim @plan == saved_plan(@hill)

pub live orchard = @plan.orchard()
pub live harvest = gather(@orchard)
pub live routes = routes_of(@harvest.tumbles)
pub live orders = orders_of(@hill)
pub live ribbon = ribbon_for(@orders, @harvest)
pub live can_undo = @histories.get(@hill) is some(history) and history.can_undo()
pub live can_redo = @histories.get(@hill) is some(history) and history.can_redo()

pub fn go_to(chosen: Original) {
  if chosen == @hill { return }
  hear_other_tabs()
  @hill = chosen
  @plan = saved_plan(chosen)
  @saved_hill.set(chosen.name)
}

// Changes the newest plan, as one step that can be undone.
pub fn change<E>(make_change: fn(edit Plan) fails E) fails E {
  hear_other_tabs()
  var changed = copy @plan
  make_change(edit changed)
  if changed == @plan { return }
  @histories.get_or_insert(@hill, undo.History<Plan>.new()).record(@plan)
  @plan = changed
  save()
}

// Whether the player has planted something on that hill which this plan would replace.
pub fn would_lose_work(target: Original, replacement: Plan) -> Bool {
  hear_other_tabs()
  current = saved_plan(target)
  current != first_plan(target) and current != replacement
}

// Goes to a hill, and puts a whole plan in place of the one that's there.
pub fn replant(target: Original, replacement: Plan) {
  go_to(target)
  change(it => it = copy replacement)
}

pub fn step_back() {
  hear_other_tabs()
  if edit @histories.get(@hill) is some(history) and history.undo(edit @plan) { save() }
}

pub fn step_forward() {
  hear_other_tabs()
  if edit @histories.get(@hill) is some(history) and history.redo(edit @plan) { save() }
}

// Goes to a hill, and digs up all that the player has planted there.
pub fn clear(target: Original) {
  go_to(target)
  change(it => it = bare_plan(target))
}

// Word of another tab's save can come late. If there's been one, this runs `catch_up` now, so that
// a change never starts from a stale plan.
fn hear_other_tabs() { @saved_plans.read_again() }

fn save() {
  @last_saved[@hill] = @plan
  (name, text) = (@hill.name, write_orchard(@plan.planted))
  @saved_plans.change(plans => plans.hills[name] = copy text)
}

fn saved_plan(wanted: Original) -> Plan {
  text = @saved_plans.value.hills.get(wanted.name) else return first_plan(wanted)
  read_plan(wanted, text) else first_plan(wanted)
}

// If another tab has changed a hill, its history has to go, or Undo would erase that work.
fn catch_up() {
  @histories.retain((its_hill, _) => @last_saved.get(its_hill) == saved_plan(its_hill))
  latest = saved_plan(@hill)
  if latest != @plan { @plan = latest }
}
