import ./helpers { blue_orchard, mill_draft, mills_orchard, planted }

fn made(draft: Draft) -> MadeHill { MadeHill.of(draft) else panic("it's outside the limits") }

fn won_mill() -> MadeHill {
  var hill = made(mill_draft())
  hill.record_year(planted(mills_orchard))
  hill
}

fn standing(hill: MadeHill) -> (Ribbon?, Int?) {
  (hill.ribbon(), hill.known_gold.map(it => Int(it.size)))
}

test "a hill keeps its best ribbon, and the gold with the fewest pieces" {
  var hill = made(mill_draft())
  years: List<(Text, Ribbon?, Int?)> = [
    ("", none, none),
    (blue_orchard, :blue, none),
    ("", :blue, none),
    ("{mills_orchard},K1:left", :gold, 4),
    (blue_orchard, :gold, 4),
    (mills_orchard, :gold, 3),
    ("{mills_orchard},K1:left", :gold, 3),
  ]
  for (orchard, ribbon, pieces) in years {
    hill.record_year(planted(orchard))
    expect standing(hill) == (ribbon, pieces)
    expect MadeHill.read(hill.write()) == hill
  }
}

test "word of a gold wins no ribbon, and counts only if it fits the hill and wins" {
  var hill = made(mill_draft())
  for untrue in [blue_orchard, "{mills_orchard},A1:hive", "{mills_orchard},C6:left"] {
    hill.hear_of_gold(planted(untrue))
    expect standing(hill) == (none, none)
  }

  hill.hear_of_gold(planted(mills_orchard))
  expect standing(hill) == (none, some(3)) and MadeHill.read(hill.write()) == hill
}

test "a ground that wins by itself has a known gold of no pieces" {
  var hill = made(Draft { ..mill_draft(), ground: "{mill_draft().ground},{mills_orchard}" })
  hill.record_year(Orchard())
  expect standing(hill) == (some(Ribbon.gold), some(0)) and MadeHill.read(hill.write()) == hill
}

test "only a new name or story leaves a hill its ribbon and its known gold" {
  part = each(0..=5)
  var hill = won_mill(), draft = mill_draft()
  match part {
    0 => draft.title = "Weir Bank"
    1 => draft.story = "Below\nthe weir."
    2 => draft.ground += ",K7:boulder"
    3 => draft.shed[:press] = "1"
    4 => draft.orders[0].apples = "7"
    else => draft.orders[0].customer = "The baker"
  }

  hill.revise(made(draft))
  expect hill.design == draft.design() and not hill.write().has('\n')
  expect standing(hill) == if part <= 1 { standing(won_mill()) } else { (none, none) }
}

test "a save whose hill was edited by hand doesn't keep a ribbon that it can't win" {
  edited = won_mill().write().replace(`"apples":"8"`, `"apples":"17"`)
  expect MadeHill.read(edited).map(hill => standing(hill)) == some((none, none))
}

test "a hill that was saved in today's words can be read" {
  saved = `{"draft":{"title":"Mill Bank","story":"",`
    + `"ground":"C1:dawn_blush,C6:long_grass,D5:press,E1:rusty_monk","shed":[`
    + `[{"sapling":"dawn_blush"},"0"],[{"sapling":"rusty_monk"},"0"],`
    + `[{"sapling":"green_vixen"},"0"],[{"sapling":"honey_bell"},"0"],`
    + `[{"sapling":"crowheart"},"0"],[{"sapling":"frost_nip"},"0"],`
    + `["hive","1"],["hedge","3"],["press","0"]],`
    + `"orders":[{"customer":"The miller","taste":"bitter","apples":"8","wish":"any_blend"}]},`
    + `"prize":"C3:right,D1:hive,E3:left","gold":"C3:right,D1:hive,E3:left"}`
  expect MadeHill.read(saved) == won_mill()
}
