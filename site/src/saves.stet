// What the browser keeps of each hill. It has no lock, and a busy tab doesn't see what others save
// meanwhile. So each made hill and each planting has a key of its own, and saving one can't write
// over another.
import storage
import widgets/toasts
import ./rules/hills { HillId }

pub type Part = hill | planting

fn key_for(part: Part, id: HillId) -> Text { "{part.name}/{id.name()}" }

// This is what the browser had when this tab last looked.
var stored = read_all()

// The saves that the browser hasn't taken yet. A text of none removes its key.
var waiting = Map<Text, Text?>()

// This tab goes on as if they had been taken.
live texts = with_waiting(@stored, @waiting)

// These have each text under its hill's name.
pub live hills = texts_of(:hill, @texts)
pub live plantings = texts_of(:planting, @texts)

live other_tabs = storage.watch("", on.outside_change: read_again())

fn read_all() -> Map<Text, Text> {
  var found = Map<Text, Text>()
  for key in Storage.keys(:local) {
    is_a_part = Part.all.any(part => key.starts_with("{part.name}/"))
    if is_a_part and Storage.get(:local, key) is some(text) { found[key] = text }
  }

  found
}

fn with_waiting(take found: Map<Text, Text>, writes: Map<Text, Text?>) -> Map<Text, Text> {
  for key, text in writes { put(edit found, key, text) }

  found
}

fn put(edit found: Map<Text, Text>, key: Text, text: Text?) {
  if text is some(kept) { found[key] = kept } else { _ = found.swap_remove(key) }
}

fn texts_of(part: Part, all: Map<Text, Text>) -> Map<Text, Text> {
  var found = Map<Text, Text>()
  for key, text in all {
    if key.strip_prefix("{part.name}/") is some(name) { found[name] = text }
  }

  found
}

// What another tab has saved takes the place of what's waiting here.
pub fn read_again() {
  latest = read_all()
  if latest == @stored { return }
  @waiting.retain((key, _) => latest.get(key) == @stored.get(key))
  @stored = latest
}

// A text of none removes what's saved.
pub fn save(part: Part, id: HillId, text: Text?) {
  read_again()

  // Writing the same text again could undo what another tab has just saved.
  key = key_for(part, id)
  if @texts.get(key) != text { @waiting[key] = text }
  write_waiting(part)
}

fn write_waiting(part: Part) {
  for key, text in copy @waiting {
    if not key.starts_with("{part.name}/") { continue }
    if Storage.set(:local, key, text) {
      put(edit @stored, key, text)
      _ = @waiting.swap_remove(key)
    }
  }
}

task tell_of_failure {
  run while not @waiting.is_empty()
  restart on @waiting

  while await toasts.show_with_button(
    "Your changes couldn't be saved on this device.",
    "Try again",
    kind: :error,
    duration: 0s,
  ) {
    read_again()
    for part in Part.all { write_waiting(part) }
  }
}
