import ./helpers { at, planted }

fn tumble(pieces: Str, tree: Str, number: Size = 0) -> Tumble {
  roll(planted("{tree}:crowheart, {pieces}"), Apple { tree: at(tree), variety: :crowheart, number })
}

fn Tumble.route(self) -> Text { @path.map(plot => plot.name()).join(" ") }

test "on an open hill an apple rolls straight down and stays in the grass" {
  rolled = tumble("", "C4")
  expect rolled.route() == "C4 C5 C6 C7" and rolled.fate == :grass
}

test "the first press in its way takes it" {
  rolled = tumble("C3:press, C5:press", "C1")
  expect rolled.route() == "C1 C2 C3" and rolled.fate == :pressed(at("C3"))
}

test "hedges steer it" {
  expect tumble("C2:right, D2:right, E4:left, D5:press", "C1").route() == "C1 C2 D2 E3 E4 D4 D5"
}

test "long grass stops it short of a press" {
  rolled = tumble("C3:long_grass, C4:press", "C1")
  expect rolled.route() == "C1 C2 C3" and rolled.fate == :grass
}

test "it stays in the grass if it's sent off the side, or falls at the very foot" {
  expect tumble("A2:left, A3:press", "A1").route() == "A1 A2"
  expect tumble("A2:left, A3:press", "A1").fate == :grass
  expect tumble("", "B7").route() == "B7"
}

test "each bounce sends half of a tree's apples each way" {
  obstacle = each("boulder", "hive", "dawn_blush")
  routes = [0, 1, 2, 3].map(n => tumble("E6:{obstacle}, D6:{obstacle}", "E5", number: n).route())
  expect routes == ["E5 E6 D6 C7", "E5 E6 F6 F7", "E5 E6 D6 E7", "E5 E6 F6 F7"]
}

// How many of a crop from F1 cross each of these plots.
fn crossings(pieces: Str, crop: Size, names: Str) -> List<Int> {
  tumbles = List.filled_by(crop, number => tumble(pieces, "F1", number: number))
  names.split(' ').list().map(name => tumbles.count(rolled => rolled.path.has(at(name))))
}

test "a stream is still halved at its fifth bounce, and an odd apple goes left" {
  zigzag = "F2:boulder, E3:hive, F3:dawn_blush, E4:boulder, F4:boulder"
  expect crossings(zigzag, 32, "F2 E3 F3 E4 F4 E5") == [32, 16, 8, 4, 2, 1]
  expect crossings(zigzag, 12, "F2 E3 F3 E4 F4 E5") == [12, 6, 3, 2, 1, 1]
  expect crossings(zigzag, 12, "D7 E7 G7") == [3 + 1, 1, 6 + 1]
}

test "a bounce at the side of the hill stops the half that has nowhere to go" {
  expect [0, 1].map(n => tumble("A6:boulder", "A5", number: n).route()) == ["A5 A6", "A5 A6 B6 B7"]
  expect [0, 1].map(n => tumble("K6:boulder", "K5", number: n).route()) == ["K5 K6 J6 J7", "K5 K6"]
}
