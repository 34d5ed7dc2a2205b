// The list of hills, which has the originals and then the made ones, oldest first.
import page
import storage
import ./rules/drafts { Draft }
import ./rules/hills { Hill, HillId, Original, originals }
import ./rules/made { MadeHill }
import ./rules/orchard { Orchard }

// Each made hill is saved on a line of its own, after its key, so that damage to one can't spread.
// A line that can't be read is passed over, and is kept.
type Lines = Map<Text, Text>

fn read_lines(text: Str) -> Lines? {
  var lines = Lines()
  for line in text.lines() {
    (key, rest) = line.cut(' ')
    lines[key] = rest else ""
  }

  lines
}

fn write_lines(lines: Lines) -> Text { lines.map((key, rest) => "{key} {rest}").join("\n") }

live saved_hills = storage.slot("made", Lines(), from_text: read_lines, to_text: write_lines)

live made: Map<HillId, MadeHill> = readable(@saved_hills.value)

pub live hills = originals + @made.map((id, hill) => Hill { id, design: hill.design })

// A hill that's the same in a mirror shows no other sign of a flip.
pub live flips = @made.map((id, hill) => (id, hill.flips))

fn readable(lines: Lines) -> Map<HillId, MadeHill> {
  var found = Map<HillId, MadeHill>()
  for key, text in lines {
    if MadeHill.read(text) is some(hill) { found[:made(key)] = hill }
  }

  found
}

pub fn find(id: HillId) -> Hill? { @hills.first_where(hill => hill.id == id) }

pub fn find_made(id: HillId) -> MadeHill? { @made.get(id) }

pub fn flips_of(id: HillId) -> Int { find_made(id)?.flips else 0 }

// Returns Home Farm if no hill has that name.
pub fn named(name: Str) -> Hill {
  @hills.first_where(hill => hill.id.name() == name) else Original.home_farm.hill()
}

pub fn place_of(id: HillId) -> Int? { @hills.find_where(hill => hill.id == id) }

pub fn after(id: HillId) -> Hill? { @hills.get((try place_of(id)) + 1) }

pub fn hear_other_tabs() { @saved_hills.read_again() }

// Returns the id of the new hill, which is last in the list.
pub fn add(hill: MadeHill) -> HillId {
  key = page.uuid()
  put(key, hill)
  :made(key)
}

// Finds a listed hill that's the same as this one in every part, or else adds one. If there are
// several, it prefers the one with the same id, and then the oldest made one.
pub fn find_or_add(wanted: Hill) -> Hill {
  hear_other_tabs()
  twins = @hills.filter(hill => hill.design == wanted.design)
  if twins.min_by(hill => (hill.id != wanted.id, hill.id is :original(_))) is some(twin) {
    return twin
  }

  hill = MadeHill.of(Draft.of(wanted.design)) else panic("a hill is outside the limits")
  Hill { id: add(hill), design: hill.design }
}

pub fn revise(id: HillId, drafted: MadeHill) { change(id, hill => hill.revise(drafted)) }

pub fn flip(id: HillId) { change(id, hill => hill.flip()) }

pub fn hear_of_gold(id: HillId, planted: Orchard) { change(id, hill => hill.hear_of_gold(planted)) }

pub fn remove(id: HillId) {
  :made(key) = id else return
  @saved_hills.change(lines => lines.retain((other, _) => other != key))
}

// The year wins nothing if another tab has changed its hill since it began.
pub fn record_year(played: Hill, planted: Orchard) {
  change(played.id, hill => if hill.design.puzzle == played.design.puzzle {
    hill.record_year(planted)
  })
}

// Does nothing to an original, or to a hill that has gone.
fn change<E>(id: HillId, make_change: fn(edit MadeHill) fails E) fails E {
  hear_other_tabs()
  var hill = find_made(id) else return
  make_change(edit hill)
  if id is :made(key) { put(key, hill) }
}

fn put(key: Text, hill: MadeHill) {
  text = hill.write()
  @saved_hills.change(lines => lines[key] = copy text)
}
