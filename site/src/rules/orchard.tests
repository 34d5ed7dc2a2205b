import ./helpers { at, planted }

test "an orchard reads back as it was written" (pieces: List<(Plot, Piece)>) {
  orchard = Map.of(pieces, entry => entry)
  expect read_orchard(write_orchard(orchard)) == orchard
}

expect planted("C2:dawn_blush, C4:left").get(at("C4")) == Piece.hedge(:left)
expect read_orchard(each("C2", "C2:pear", "Z9:hive", "C2:hive,C2:press")) is none
