// Reads and writes the two keys that each hill has to itself, and holds on to the writes that the
// browser has no room for. saves.stet says what's in them.
import storage
import widgets/toasts
import ./rules/hills { HillId }

pub type Part = hill | planting

fn key_for(part: Part, id: HillId) -> Text { "{part.name}/{id.name()}" }

// This is what the browser had when this tab last looked.
var stored = read_all()

// A text of none removes its key.
data Write { key: Text, text: Text? }

// Each hill's saves that the browser hasn't taken yet. A planting may rest on a change that came
// before it, so none goes ahead of its turn, and the browser always has the hill as it once was.
var waiting = Map<HillId, List<Write>>()

// This tab goes on as if they had been taken.
live texts = with_waiting(@stored, @waiting)

pub live hills = texts_of(:hill, @texts)
pub live plantings = texts_of(:planting, @texts)

live other_tabs = storage.watch("", on.outside_change: read_again())

fn read_all() -> Map<Text, Text> {
  var found = Map<Text, Text>()
  for key in Storage.keys(:local) {
    is_a_part = Part.all.any(part => key.starts_with("{part.name}/"))
    if is_a_part and Storage.get(:local, key) is some(text) { found[key] = text }
  }

  found
}

fn with_waiting(take found: Map<Text, Text>, queues: Map<HillId, List<Write>>) -> Map<Text, Text> {
  for _, writes in queues {
    for write in writes { write.apply(edit found) }
  }

  found
}

fn Write.apply(self, edit found: Map<Text, Text>) {
  if @text is some(text) { found[@key] = text } else { _ = found.swap_remove(@key) }
}

fn texts_of(part: Part, all: Map<Text, Text>) -> Map<HillId, Text> {
  var found = Map<HillId, Text>()
  for key, text in all {
    name = key.strip_prefix("{part.name}/") else continue
    if HillId.from_name(name) is some(id) { found[id] = text }
  }

  found
}

// If another tab has saved either part of a hill, all that's waiting here for that hill goes, since
// it may no longer fit.
pub fn read_again() {
  latest = read_all()
  if latest == @stored { return }
  @waiting.retain(
    (id, _) => Part.all.all(part => latest.get(key_for(part, id)) == @stored.get(key_for(part, id)))
  )
  @stored = latest
}

// A text of none removes what's saved.
pub fn save(part: Part, id: HillId, text: Text?) {
  read_again()

  // Writing the same text again could undo what another tab has just saved.
  key = key_for(part, id)
  if @texts.get(key) != text {
    edit writes = @waiting.get_or_insert(id, [])
    if writes.last()?.key == key { _ = writes.pop() }
    writes.push(Write { key, text })
  }

  write_waiting()
}

pub fn drop_waiting(id: HillId) { _ = @waiting.swap_remove(id) }

fn write_waiting() {
  for id, writes in copy @waiting {
    var taken = 0
    while writes.get(taken) is some(write) and Storage.set(:local, write.key, write.text) {
      write.apply(edit @stored)
      taken += 1
    }

    if taken == writes.size { drop_waiting(id) } else { @waiting[id].remove_range(0, taken) }
  }
}

task tell_of_failure {
  run while not @waiting.is_empty()
  restart on @waiting

  while await toasts.show_with_button(
    "Your changes couldn't be saved on this device.",
    "Try again",
    kind: :error,
    duration: 0s,
  ) {
    read_again()
    write_waiting()
  }
}
