import codec
import sha256
import ./helpers { blend_of }

test "a name takes its mood from the taste, and its character from the leading variety" {
  name = name_of(blend_of([(:dawn_blush, 4), (:honey_bell, 4), (:crowheart, 6)]))
  ["The", mood, character] = name.split(' ').list() else panic("a name has three words")
  expect moods(:sweet).contains(mood) and characters(:crowheart).contains(character)
}

test "blends that differ by an apple mostly get different names" {
  names = List.filled_by(20, i => name_of(blend_of([(:green_vixen, i + 1)])))
  expect Set.of(names).size >= 15
}

test "a tasting note goes from the most apples to the fewest" {
  expect tasting_note(blend_of([(:frost_nip, 8)])) == "Nothing but lemon ice."
  expect tasting_note(blend_of([(:dawn_blush, 2), (:rusty_monk, 8), (:crowheart, 4)]))
    == "First burnt toast, then black tea, and a last word of strawberry jam."
}

fn label_for(variety: Variety, count: Size) -> Text {
  blend = blend_of([(variety, count)])
  "{name_of(blend)}, {blend.taste().name}, {frame_of(blend).name}: {tasting_note(blend)}"
}

// The cellar names an old bottle again each time, so a new word or new dice would rename it.
test "a blend keeps the label that it has always had" {
  labels = Variety.all.flat_map(variety => List.filled_by(60, i => label_for(variety, i + 1)))
  expect labels[7] == "The Plump Baker, sweet, arch: Nothing but strawberry jam."
  expect codec.hex(sha256.sha256(labels.join("\n")))[..16] == "bb03921cb4df5027"

  // That's enough labels to use every word.
  for words in Taste.all.map(moods) + Variety.all.map(characters) {
    expect words.split(' ').list().all(word => labels.any(label => label.contains(word)))
  }
}
