import ./harvest { gather }
import ./helpers { at, blend_of, planted }
import ./plots { all_plots }

const plain = Order { customer: "Ann", taste: :sweet, apples: 12 }

test "an order needs its taste and its count" {
  expect plain.judge(blend_of([(:honey_bell, 7), (:crowheart, 5)])) == :filled
  expect plain.judge(blend_of([(:honey_bell, 11)])) == :too_few_apples(11)
  expect plain.judge(blend_of([(:honey_bell, 12), (:crowheart, 12)])) == :no_such_blend
}

test "an unmixed blend may have two varieties, but only one taste" {
  order = Order { ..plain, wish: :unmixed }
  expect order.judge(blend_of([(:honey_bell, 8), (:dawn_blush, 4)])) == :filled
  expect order.judge(blend_of([(:honey_bell, 12), (:frost_nip, 1)])) == :strays(1)
}

test "one apple is enough to count as a variety" {
  order = Order { ..plain, wish: :varieties(2) }
  expect order.judge(blend_of([(:honey_bell, 12)])) == :too_few_varieties(1)
  expect order.judge(blend_of([(:honey_bell, 12), (:frost_nip, 1)])) == :filled
}

const three_trees = "C1:dawn_blush, E1:dawn_blush, D1:hive, F1:rusty_monk"

test "two presses can't club together to fill an order" {
  harvest = gather(planted("{three_trees}, C2:press, E2:boulder, D2:press"))
  expect plain.progress(harvest) == :too_few_apples(8)
  expect ribbon_for([plain], harvest) is none
}

test "the ribbon is gold only when the grass is clear" {
  sweet_press = "{three_trees}, C2:right, E2:left, D2:press"
  expect ribbon_for([plain], gather(planted(sweet_press))) == Ribbon.blue
  expect ribbon_for([plain], gather(planted("{sweet_press}, F2:press"))) == Ribbon.gold
}

test "there's no ribbon while any one order is unfilled, wherever it's listed" {
  harvest = gather(planted("{three_trees}, C2:right, E2:left, D2:press, F2:press"))
  var orders = List.filled(4, plain)
  expect ribbon_for(orders, harvest) == Ribbon.gold
  orders[each(0..4)].taste = :sharp
  expect ribbon_for(orders, harvest) is none
}

test "a single apple in the grass costs the gold" {
  var harvest = gather(planted("{three_trees}, C2:right, E2:left, D2:press"))
  harvest.in_grass.truncate(each(1..=4))
  expect ribbon_for([plain], harvest) == Ribbon.blue
}

fn apples_of(batch: [(Variety, Size)]) -> List<Apple> {
  batch.flat_map(((variety, count)) => List.filled_by(count, number => Apple {
    tree: all_plots[Int(variety)],
    variety,
    number,
  }))
}

// A harvest with one press for each list of apples.
fn pressed(batches: [List<(Variety, Size)>]) -> Harvest {
  var harvest = Harvest {}
  for i, batch in batches { harvest.pressed[all_plots[i]] = apples_of(batch) }

  harvest
}

test "a customer speaks of the press that comes nearest, whichever was filled first" {
  batches: List<List<(Variety, Size)>> = [
    [(:crowheart, 40)],
    [(:honey_bell, 9)],
    [(:honey_bell, 12), (:frost_nip, 2)],
    [(:honey_bell, 12), (:frost_nip, 2), (:crowheart, 3)],
  ]
  harvest = pressed(each(batches, batches.reversed()))
  expect Order { ..plain, apples: 18 }.progress(harvest) == :too_few_apples(17)
  expect Order { ..plain, wish: :unmixed }.progress(harvest) == :strays(2)
  expect Order { ..plain, wish: :varieties(4) }.progress(harvest) == :too_few_varieties(3)
  expect Order { ..plain, taste: :sharp }.progress(harvest) == :no_such_blend
}

test "an order's wording says what it wishes for" {
  expect Order { ..plain, wish: :unmixed }.wording() == "A blend of 12+ apples, all sweet"
  expect Order { ..plain, wish: :varieties(3) }.wording()
    == "A sweet blend of 12+ apples, with 3 varieties in it"
}

test "an order goes to the fullest press that fills it, then by letter, then by number" {
  // Each is a press, and how many Honey Bells and Crowhearts it has.
  cases: List<(List<(Text, Size, Size)>, Text?)> = [
    ([("A1", 12, 0), ("K7", 13, 0)], "K7"),
    ([("A1", 14, 0), ("B1", 8, 7)], "B1"),
    ([("A1", 20, 20), ("B1", 12, 0)], "B1"),
    ([("C1", 12, 0), ("B7", 12, 0)], "B7"),
    ([("B5", 12, 0), ("B2", 12, 0), ("A1", 11, 0)], "B2"),
    ([("A1", 11, 0), ("B1", 11, 0)], none),
    ([], none),
  ]
  for (presses, expected) in cases {
    for listed in [presses, presses.reversed()] {
      var harvest = Harvest {}
      for (name, sweet, bitter) in listed {
        harvest.pressed[at(name)] = apples_of([(:honey_bell, sweet), (:crowheart, bitter)])
      }

      expect plain.filled_from(harvest)?.name() == expected
    }
  }
}
