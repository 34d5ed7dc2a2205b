import ./bottles { bottles_of }
import ./harvest { gather }
import ./helpers {
  blue_orchard, even_gold, lopsided_blue, lopsided_gold, mill_draft, mills_orchard, odd_draft,
  planted,
}
import ./model { scattered }

fn made(draft: Draft) -> MadeHill { MadeHill.of(draft) else panic("it's outside the limits") }

fn won_mill() -> MadeHill {
  var hill = made(mill_draft())
  hill.record_year(planted(mills_orchard))
  hill
}

fn standing(hill: MadeHill) -> (Ribbon?, Int?) {
  (hill.ribbon(), hill.known_gold.map(it => Int(it.size)))
}

test "a hill keeps its best ribbon, and the gold with the fewest pieces" {
  var hill = made(mill_draft())
  years: List<(Text, Ribbon?, Int?)> = [
    ("", none, none),
    (blue_orchard, :blue, none),
    ("", :blue, none),
    ("{mills_orchard},K1:left", :gold, 4),
    (blue_orchard, :gold, 4),
    (mills_orchard, :gold, 3),
    ("{mills_orchard},K1:left", :gold, 3),
  ]
  for (orchard, ribbon, pieces) in years {
    hill.record_year(planted(orchard))
    expect standing(hill) == (ribbon, pieces)
    expect MadeHill.read(hill.write()) == hill
  }
}

test "word of a gold wins no ribbon, and counts only if it fits the hill and wins" {
  var hill = made(mill_draft())
  for untrue in [blue_orchard, "{mills_orchard},A1:hive", "{mills_orchard},C6:left"] {
    hill.hear_of_gold(planted(untrue))
    expect standing(hill) == (none, none)
  }

  hill.hear_of_gold(planted(mills_orchard))
  expect standing(hill) == (none, some(3)) and MadeHill.read(hill.write()) == hill
}

test "a ground that wins by itself has a known gold of no pieces" {
  var hill = made(Draft { ..mill_draft(), ground: "{mill_draft().ground},{mills_orchard}" })
  hill.record_year(Orchard())
  expect standing(hill) == (some(Ribbon.gold), some(0)) and MadeHill.read(hill.write()) == hill
}

test "only a new name or story leaves a hill its ribbon and its known gold" {
  part = each(0..=5)
  var hill = won_mill(), draft = mill_draft()
  match part {
    0 => draft.title = "Weir Bank"
    1 => draft.story = "Below\nthe weir."
    2 => draft.ground += ",K7:boulder"
    3 => draft.shed[:press] = "1"
    4 => draft.orders[0].apples = "7"
    else => draft.orders[0].customer = "The baker"
  }

  hill.revise(made(draft))
  expect hill.design == draft.design() and not hill.write().has('\n')
  expect standing(hill) == if part <= 1 { standing(won_mill()) } else { (none, none) }
}

test "a save whose hill was edited by hand doesn't keep a ribbon that it can't win" {
  edited = won_mill().write().replace(`"apples":"8"`, `"apples":"17"`)
  expect MadeHill.read(edited).map(hill => standing(hill)) == some((none, none))
}

test "a flip takes the ribbon and the known gold along, and a second one brings them back" {
  var hill = won_mill()
  hill.flip()
  expect hill.design.puzzle.ground == planted("I1:dawn_blush,G1:rusty_monk,H5:press,I6:long_grass")
  expect hill.ribbon() == Ribbon.gold and hill.known_gold == planted("H1:hive,I3:left,G3:right")
  expect MadeHill.read(hill.write()) == hill
  hill.flip()
  expect hill == MadeHill { ..won_mill(), flips: 2 }
}

test "a flip is refused if an odd apple would make the ribbon worse, or better" {
  var hill = made(odd_draft())
  hill.record_year(planted(each(lopsided_gold, lopsided_blue)))
  before = copy hill
  expect hill.flip() fails LostInMirror.ribbon
  expect hill == before
}

test "a flip is refused if a sender's gold wouldn't win, though the player's own would" {
  var hill = made(odd_draft())
  if each(true, false) { hill.record_year(planted("{even_gold},A1:left,A2:left")) }
  hill.hear_of_gold(planted(lopsided_gold))
  expect hill.flip() fails LostInMirror.known_gold
}

test "a lopsided gold no longer stops a flip once the player has won with fewer pieces" {
  var hill = made(odd_draft())
  hill.record_year(planted(lopsided_gold))
  hill.record_year(planted(even_gold))
  hill.flip()
  expect standing(hill) == (some(Ribbon.gold), some(2))
}

test "an odd apple doesn't stop a flip if no win depends on it" {
  years: List<(Text, Ribbon?)> = [("", none), ("D3:hive,G1:hive", :blue), (even_gold, :gold)]
  (orchard, ribbon) = years[each(0..3)]
  var hill = made(odd_draft())
  hill.record_year(planted(orchard))
  hill.flip()
  expect hill.ribbon() == ribbon
}

test "a hill that has been flipped and saved can always be flipped back" (seed: u32) {
  var draft = Draft { ..mill_draft(), ground: write_orchard(scattered(seed)) }

  // The order is only just filled, so that one odd apple can matter.
  if bottles_of(gather(scattered(seed))).max_by(it => it.blend.size()) is some(largest) {
    draft.orders[0].taste = largest.blend.taste()
    draft.orders[0].apples = "{largest.blend.size()}"
  }

  var hill = made(draft)
  hill.record_year(Orchard())
  before = copy hill
  hill.flip() catch _ {
    expect hill == before and hill.ribbon() is not none
    return
  }

  var saved = MadeHill.read(hill.write()) else panic("the save can't be read")
  expect standing(saved) == standing(before)
  saved.flip()
  expect saved == MadeHill { ..before, flips: 2 }
}
