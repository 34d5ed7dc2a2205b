// The list of hills, which has the originals and then the made ones, oldest first.
import page
import storage
import ./rules/drafts { Draft }
import ./rules/hills { Hill, HillId, Original, originals }
import ./rules/made { MadeHill }
import ./rules/orchard { Orchard }
import ./saves

// Earlier versions saved all the made hills in one list, each on a line after its key. A line
// counts until its hill has a save of its own.
type Lines = Map<Text, Text>

fn read_lines(text: Str) -> Lines? {
  var lines = Lines()
  for line in text.lines() {
    (key, rest) = line.cut(' ')
    lines[key] = rest else ""
  }

  lines
}

fn write_lines(lines: Lines) -> Text { lines.map((key, rest) => "{key} {rest}").join("\n") }

live old_list =
  storage.slot("made", Lines(), from_text: read_lines, to_text: write_lines, shows_notice: false)

live saved_hills = in_order(@old_list.value, saves.hills)
live made: Map<HillId, MadeHill> = readable(@saved_hills)

pub live hills = originals + @made.map((id, hill) => Hill { id, design: hill.design })

// A hill that's the same in a mirror shows no other sign of a flip.
pub live flips = @made.map((id, hill) => (id, hill.flips))

// A key is a number that's higher than any before it, a dot and a uuid. So hills that arrive at
// once may share a number, and every tab still puts them in the same order. The old list's have
// none.
fn number_in(key: Str) -> Int { key.cut('.').0.to_int() else 0 }

fn in_order(take found: Lines, own_saves: Map<Text, Text>) -> Lines {
  keys = own_saves.keys().filter_map(name => Text(try name.strip_prefix("made/")))
  for key in keys.sorted_by(it => (number_in(it), it[..])) { found[key] = own_saves["made/{key}"] }

  found
}

// A hill that can't be read is passed over, and its save is kept.
fn readable(lines: Lines) -> Map<HillId, MadeHill> {
  var found = Map<HillId, MadeHill>()
  for key, text in lines {
    if MadeHill.read(text) is some(hill) { found[:made(key)] = hill }
  }

  found
}

pub fn find(id: HillId) -> Hill? { @hills.first_where(hill => hill.id == id) }

pub fn find_made(id: HillId) -> MadeHill? { @made.get(id) }

pub fn flips_of(id: HillId) -> Int { find_made(id)?.flips else 0 }

// Returns Home Farm if no hill has that name.
pub fn named(name: Str) -> Hill {
  @hills.first_where(hill => hill.id.name() == name) else Original.home_farm.hill()
}

pub fn place_of(id: HillId) -> Int? { @hills.find_where(hill => hill.id == id) }

pub fn after(id: HillId) -> Hill? { @hills.get((try place_of(id)) + 1) }

// Returns the id of the new hill, which is last in the list.
pub fn add(hill: MadeHill) -> HillId {
  highest = @saved_hills.keys().map(key => number_in(key)).max() else 0
  id = HillId.made("{highest + 1}.{page.uuid()}")
  saves.save(:hill, id, hill.write())
  id
}

// Finds a listed hill that's the same as this one in every part, or else adds one. If there are
// several, it prefers the one with the same id, and then the oldest made one. Either way, the hill
// hears of any gold that came with it.
pub fn find_or_add(wanted: Hill, gold: Orchard?) -> Hill {
  saves.read_again()
  twins = @hills.filter(hill => hill.design == wanted.design)
  if twins.min_by(hill => (hill.id != wanted.id, hill.id is :original(_))) is some(twin) {
    if gold is some(planted) { change(twin.id, hill => hill.hear_of_gold(planted)) }
    return twin
  }

  var hill = MadeHill.of(Draft.of(wanted.design)) else panic("a hill is outside the limits")
  if gold is some(planted) { hill.hear_of_gold(planted) }
  Hill { id: add(hill), design: hill.design }
}

pub fn revise(id: HillId, drafted: MadeHill) { change(id, hill => hill.revise(drafted)) }

pub fn flip(id: HillId) { change(id, hill => hill.flip()) }

pub fn remove(id: HillId) {
  :made(key) = id else return

  // Deleting makes room, so it mustn't wait behind a save that needs some.
  saves.drop_waiting(id)
  if not @old_list.value.has(key) { return saves.save(:hill, id, none) }

  // Another tab may put its line back, so an empty save hides it too.
  @old_list.change(kept => kept.retain((other, _) => other != key))
  saves.save(:hill, id, "")
}

// The year wins nothing if another tab has changed its hill since it began.
pub fn record_year(played: Hill, planted: Orchard) {
  change(played.id, hill => if hill.design.puzzle == played.design.puzzle {
    hill.record_year(planted)
  })
}

// Does nothing to an original, or to a hill that has gone.
fn change<E>(id: HillId, make_change: fn(edit MadeHill) fails E) fails E {
  saves.read_again()
  before = find_made(id) else return
  var hill = copy before
  make_change(edit hill)
  if hill != before { saves.save(:hill, id, hill.write()) }
}
