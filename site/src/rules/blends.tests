import ./helpers { at, blend_of }

test "a blend has one lot for each tree" {
  apples = [
    Apple { tree: at("E1"), variety: :crowheart, number: 0 },
    Apple { tree: at("G2"), variety: :honey_bell, number: 0 },
    Apple { tree: at("A3"), variety: :crowheart, number: 0 },
    Apple { tree: at("E1"), variety: :crowheart, number: 1 },
  ]
  expect Blend.of(apples).lots.map(lot => "{lot.count} {lot.tree.name()}")
    == ["1 G2", "1 A3", "2 E1"]
  expect Blend.of(apples).varieties() == [:crowheart, :honey_bell]
}

test "the order that apples arrive in doesn't matter" (apples: List<Apple>) {
  expect Blend.of(apples) == Blend.of(apples.reversed())
}

test "two sweet varieties together outweigh a larger bitter one" {
  expect blend_of([(:dawn_blush, 4), (:honey_bell, 4), (:crowheart, 6)]).taste() == :sweet
}

test "a tie goes to the stronger taste" {
  expect blend_of([(:dawn_blush, 4), (:frost_nip, 4)]).taste() == :sharp
  expect blend_of([(:rusty_monk, 4), (:frost_nip, 4)]).taste() == :bitter
}
