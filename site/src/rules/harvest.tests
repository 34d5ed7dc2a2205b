import ./helpers { at, planted }

test "a boulder shares one tree between two presses, and the other tree misses both" {
  harvest = gather(
    planted("C1:rusty_monk, F1:dawn_blush, E1:hive, C3:boulder, B4:press, D4:press, K7:press")
  )
  expect harvest.pressed.map((press, batch) => (press.name(), batch.map(apple => apple.number)))
    == [("B4", [0, 2, 4, 6]), ("D4", [1, 3, 5, 7])]
  expect harvest.in_grass.size == 8
  expect harvest.in_grass.all(apple => apple.variety == :dawn_blush and apple.tree == at("F1"))
}

expect gather(planted(each("", "C1:rusty_monk, D1:dawn_blush, C2:press"))) == Harvest {}

test "the tumbles that are drawn are the apples that are counted" (pieces: List<(Plot, Piece)>) {
  var orchard = Map.of(pieces, entry => entry)
  for plot, piece in planted("E1:rusty_monk, F1:hive, G1:green_vixen, E6:press") {
    orchard[plot] = piece
  }

  harvest = gather(orchard)
  for press, batch in harvest.pressed {
    expect batch == harvest.tumbles.filter(it => it.fate == :pressed(press)).map(it => it.apple)
  }

  expect harvest.in_grass == harvest.tumbles.filter(it => it.fate == :grass).map(it => it.apple)
  expect harvest.tumbles.size == orchard.keys().sum(plot => crop(orchard, plot))
}
