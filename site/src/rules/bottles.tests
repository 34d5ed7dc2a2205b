import codec
import sha256
import ./harvest { gather }
import ./helpers { solution_to }
import ./hills { Original }
import ./model { scattered }
import ./naming { frame_of, name_of, tasting_note }
import ./orchard { Orchard, read_orchard, write_orchard }

// All that the labels say of an orchard's bottles.
fn labels_of(orchard: Orchard) -> List<Text> {
  bottles_of(gather(orchard)).map(bottle => {
    Bottle { press, blend } = bottle
    lots = blend.lots.map(lot => "{lot.count} {lot.variety.title} {lot.tree.name()}").join(", ")
    looks = "{name_of(blend)}, {blend.taste().name}, {frame_of(blend).name}"
    "{press.name()} {looks}: {tasting_note(blend)} {lots}"
  })
}

// The cellar works an old bottle out again each time. If this fails, old bottles have changed.
test "an orchard gives the bottles that it always has" {
  solved = Original.all.filter_map(hill => hill.puzzle().read_plan(solution_to(hill))?.orchard())
  labels = (solved + List.filled_by(100, seed => scattered(u32(seed)))).flat_map(labels_of)
  expect labels[0]
    == "D2 The Barefoot Baker, sweet, ticket: Nothing but strawberry jam. 8 Dawn Blush C1, 8 Dawn Blush E1"
  expect labels.size == 152
  expect codec.hex(sha256.sha256(labels.join("\n")))[..16] == "7cf571721fceb51f"
}

// Pressing day has the pieces in the order that they were planted, and the cellar reads them back.
test "an orchard that's written down and read back gives the same bottles" (seed: u32) {
  orchard = scattered(seed)
  var replanted = Orchard()
  for plot in orchard.keys().reversed() { replanted[plot] = orchard[plot] }

  expect read_orchard(write_orchard(replanted)).map(labels_of) == labels_of(replanted)
}
