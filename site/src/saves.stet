// What the browser keeps. These are all the keys that the game uses:
//
//     hill/NAME       a made hill, with its ribbon, known gold and flips (see MadeHill.write)
//     planting/NAME   what the player has planted on a hill
//     hill            the name of the hill that was last chosen
//     cellar          the latest years' orchards, and the originals' ribbons (see cellar.stet)
//     made, plans     two lists that only old saves have (see the end of this file)
//
// The browser has no lock, and a busy tab doesn't see what others save meanwhile. So each made hill
// and each planting has a key of its own, and saving one can't write over another.
import json { Json }
import page
import storage
import ./rules/hills { Hill, HillId }
import ./rules/made { MadeHill }
import ./rules/mirror { mirrored }
import ./rules/orchard { Orchard, read_orchard, write_orchard }
import ./rules/plans { Plan }
import ./save_queue

type Texts = Map<HillId, Text>

live last_choice = storage.slot("hill", Text())

pub fn last_chosen() -> HillId? { HillId.from_name(@last_choice.value) }

pub fn remember_choice(id: HillId) { @last_choice.set(id.name()) }

// Made hills

live hill_texts = laid_over(@old_hills, oldest_first(save_queue.hills))

// They're oldest first.
pub live made_hills: Map<HillId, MadeHill> = readable(@hill_texts)

// A made hill's key is a number that's higher than any before it, a dot and a uuid. So hills that
// arrive at once may share a number, and every tab still puts them in the same order.
fn number_of(id: HillId) -> Int {
  :made(key) = id else return 0
  key.cut('.').0.to_int() else 0
}

fn oldest_first(texts: Texts) -> Texts {
  ids = texts.keys().filter(id => id is :made(_)).sorted_by(id => (number_of(id), id.name()))
  Map.of(ids, id => (id, texts[id]))
}

// A hill that can't be read is passed over, and its save is kept.
fn readable(texts: Texts) -> Map<HillId, MadeHill> {
  var found = Map<HillId, MadeHill>()
  for id, text in texts {
    if MadeHill.read(text) is some(hill) { found[id] = hill }
  }

  found
}

// Returns the id of the new hill, which comes after all the others.
pub fn add_hill(hill: MadeHill) -> HillId {
  highest = @hill_texts.keys().map(id => number_of(id)).max() else 0
  id = HillId.made("{highest + 1}.{page.uuid()}")
  save_queue.save(:hill, id, hill.write())
  id
}

// Changes the newest save of a hill. Does nothing to an original, or to a hill that has gone.
pub fn change_hill<E>(id: HillId, make_change: fn(edit MadeHill) fails E) fails E {
  save_queue.read_again()
  before = @made_hills.get(id) else return
  var hill = copy before
  make_change(edit hill)
  if hill != before { save_queue.save(:hill, id, hill.write()) }
}

// Its planting goes with it. Does nothing to an original.
pub fn remove_hill(id: HillId) {
  if id is :original(_) { return }

  // Deleting makes room, so it mustn't wait behind a save that needs some.
  save_queue.drop_waiting(id)
  if @old_hills.has(id) { strike_out_old_hill(id) } else { save_queue.save(:hill, id, none) }
  save_queue.save(:planting, id, none)
}

pub fn flips_of(id: HillId) -> Int { @made_hills.get(id)?.flips else 0 }

// Plantings

pub live planting_texts = laid_over(@old_plantings, save_queue.plantings)

pub fn write_plan(id: HillId, plan: Plan) {
  save_queue.save(:planting, id, write_orchard(mirrored_if_flipped(id, plan.planted)))
}

// A hill is as a player first finds it if its planting is missing, is damaged or is dropped.
pub fn plan_of(hill: Hill) -> Plan {
  planted = planting_of(hill.id) else return hill.first_plan()
  bare = hill.design.puzzle.bare_plan()
  if may_be_salvaged(hill.id) { return bare.salvaged(planted) }
  bare.replanted(planted) else hill.first_plan()
}

fn planting_of(id: HillId) -> Orchard? {
  mirrored_if_flipped(id, try read_orchard(try @planting_texts.get(id)))
}

// One tab may plant a made hill just as another changes it, so the pieces that have room stay. An
// original's planting, or an old list's, is dropped whole if it doesn't fit.
fn may_be_salvaged(id: HillId) -> Bool { id is :made(_) and not is_old_planting(id) }

// A planting is saved the way round that its hill was before any flip. So a flip is a single save,
// and neither another tab nor a save that fails can find the ground and the planting at odds.
fn mirrored_if_flipped(id: HillId, planted: Orchard) -> Orchard {
  if flips_of(id) % 2 == 0 { planted } else { mirrored(planted) }
}

// Old saves
//
// All that follows is only for browsers that saved before each hill had keys of its own. They have
// one list of all the made hills, and one of all the plantings. Nothing is ever added to either.

// What an old list has for a hill counts until the hill's own key has something. That then takes
// its place, even in the order.
fn laid_over(take old_texts: Texts, own_texts: Texts) -> Texts {
  for id, text in own_texts { old_texts[id] = text }

  old_texts
}

// Each line has a made hill's key, a space and the hill. These keys are uuids, with no number.
type Lines = Map<Text, Text>

fn read_lines(text: Str) -> Lines? {
  var lines = Lines()
  for line in text.lines() {
    (key, rest) = line.cut(' ')
    lines[key] = rest else ""
  }

  lines
}

fn write_lines(lines: Lines) -> Text { lines.map((key, rest) => "{key} {rest}").join("\n") }

live old_hill_list =
  storage.slot("made", Lines(), from_text: read_lines, to_text: write_lines, shows_notice: false)

live old_hills = by_id(@old_hill_list.value, key => HillId.made(key))

// It has each planting under its hill's name.
data SavedPlans { hills: Map<Text, Text> = Map() }
SavedPlans is Json

live old_planting_list = storage.slot("plans", SavedPlans {})
live old_plantings = by_id(@old_planting_list.value.hills, name => HillId.from_name(name))

fn by_id(list: Map<Text, Text>, id_for: fn(Str) -> HillId?) -> Texts {
  var texts = Texts()
  for word, text in list {
    if id_for(word) is some(id) { texts[id] = text }
  }

  texts
}

fn is_old_planting(id: HillId) -> Bool { not save_queue.plantings.has(id) }

// Another tab may put this hill's line back, as it strikes out another. So the hill's own key is
// left with an empty text, which hides the line and can't be read as a hill.
fn strike_out_old_hill(id: HillId) {
  @old_hill_list.change(lines => lines.retain((key, _) => HillId.made(key) != id))
  save_queue.save(:hill, id, "")
}
