import ./helpers { at, planted }

fn tumble(pieces: Str, tree: Str, number: Size = 0) -> Tumble {
  roll(planted("{tree}:crowheart, {pieces}"), Apple { tree: at(tree), variety: :crowheart, number })
}

fn Tumble.route(self) -> Text { @path.map(plot => plot.name()).join(" ") }

test "on an open hill an apple rolls straight down and stays in the grass" {
  rolled = tumble("", "C4")
  expect rolled.route() == "C4 C5 C6 C7" and rolled.fate == :grass
}

test "the first press in its way takes it" {
  rolled = tumble("C3:press, C5:press", "C1")
  expect rolled.route() == "C1 C2 C3" and rolled.fate == :pressed(at("C3"))
}

test "hedges steer it" {
  expect tumble("C2:right, D2:right, E4:left, D5:press", "C1").route() == "C1 C2 D2 E3 E4 D4 D5"
}

test "long grass stops it short of a press" {
  rolled = tumble("C3:long_grass, C4:press", "C1")
  expect rolled.route() == "C1 C2 C3" and rolled.fate == :grass
}

test "it stays in the grass if it's sent off the side, or falls at the very foot" {
  expect tumble("A2:left, A3:press", "A1").route() == "A1 A2"
  expect tumble("A2:left, A3:press", "A1").fate == :grass
  expect tumble("", "B7").route() == "B7"
}

test "each bounce sends half of a tree's apples each way" {
  obstacle = each("boulder", "hive", "dawn_blush")
  routes = [0, 1, 2, 3].map(n => tumble("E6:{obstacle}, D6:{obstacle}", "E5", number: n).route())
  expect routes == ["E5 E6 D6 C7", "E5 E6 F6 F7", "E5 E6 D6 E7", "E5 E6 F6 F7"]
}
