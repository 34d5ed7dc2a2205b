import ./helpers { at, planted }

test "an orchard reads back as it was written" (pieces: List<(Plot, Piece)>) {
  orchard = Map.of(pieces, entry => entry)
  expect read_orchard(write_orchard(orchard)) == orchard
}

expect planted("C2:dawn_blush, C4:left").get(at("C4")) == Piece.hedge(:left)
expect read_orchard(each("C2", "C2:pear", "Z9:hive", "C2:hive,C2:press")) is none

// Saves, links and the cellar already hold these words, so none of them may change.
test "every piece is written and read on every plot, by the word that it has always had" {
  words: List<(Text, Piece)> = [
    ("dawn_blush", :tree(:dawn_blush)),
    ("rusty_monk", :tree(:rusty_monk)),
    ("green_vixen", :tree(:green_vixen)),
    ("honey_bell", :tree(:honey_bell)),
    ("crowheart", :tree(:crowheart)),
    ("frost_nip", :tree(:frost_nip)),
    ("hive", :hive),
    ("left", :hedge(:left)),
    ("right", :hedge(:right)),
    ("press", :press),
    ("boulder", :boulder),
    ("long_grass", :long_grass),
  ]
  for plot in all_plots {
    for (word, piece) in words {
      (text, orchard) = ("{plot.name()}:{word}", Map.of([plot], it => (it, piece)))
      expect write_orchard(orchard) == text and read_orchard(text) == orchard
    }
  }
}
