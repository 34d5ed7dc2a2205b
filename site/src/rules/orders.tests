import ./harvest { gather }
import ./helpers { blend_of, planted }

const plain = Order { customer: "Ann", taste: :sweet, apples: 12 }

test "an order needs its taste and its count" {
  expect plain.judge(blend_of([(:honey_bell, 7), (:crowheart, 5)])) == :filled
  expect plain.judge(blend_of([(:honey_bell, 11)])) == :too_few_apples(11)
  expect plain.judge(blend_of([(:honey_bell, 12), (:crowheart, 12)])) == :no_such_blend
}

test "an unmixed blend may have two varieties, but only one taste" {
  order = Order { ..plain, wish: :unmixed }
  expect order.judge(blend_of([(:honey_bell, 8), (:dawn_blush, 4)])) == :filled
  expect order.judge(blend_of([(:honey_bell, 12), (:frost_nip, 1)])) == :strays(1)
}

test "one apple is enough to count as a variety" {
  order = Order { ..plain, wish: :varieties(2) }
  expect order.judge(blend_of([(:honey_bell, 12)])) == :too_few_varieties(1)
  expect order.judge(blend_of([(:honey_bell, 12), (:frost_nip, 1)])) == :filled
}

const three_trees = "C1:dawn_blush, E1:dawn_blush, D1:hive, F1:rusty_monk"

test "two presses can't club together to fill an order" {
  harvest = gather(planted("{three_trees}, C2:press, E2:boulder, D2:press"))
  expect plain.progress(harvest) == :too_few_apples(8)
  expect ribbon_for([plain], harvest) is none
}

test "the ribbon is gold only when the grass is clear" {
  sweet_press = "{three_trees}, C2:right, E2:left, D2:press"
  expect ribbon_for([plain], gather(planted(sweet_press))) == Ribbon.blue
  expect ribbon_for([plain], gather(planted("{sweet_press}, F2:press"))) == Ribbon.gold
}
