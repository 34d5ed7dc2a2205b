import ./helpers { at, planted }

fn small_plan() -> Plan {
  var stock = Stock()
  stock[:hedge] = 2
  Plan(planted("C3:boulder"), stock)
}

test "hedges share one stock, whichever way they point, and digging one up returns it" {
  var plan = small_plan()
  plan.place(at("A1"), :hedge(:left))
  plan.place(at("A2"), :hedge(:right))
  expect plan.place(at("A3"), :hedge(:left)) fails Refusal.out_of_stock
  expect plan.dig_up(at("A2")) == :hedge(:right)
  expect plan.remaining(:hedge(:left)) == 1
}

test "what was on the hill already can't be covered, dug up or moved" {
  var plan = small_plan()
  expect plan.place(at("C3"), :hedge(:left)) fails Refusal.taken
  expect plan.dig_up(at("C3")) fails Refusal.fixed
  expect plan.move(at("C3"), at("C4")) fails Refusal.fixed
}

test "the last hedge can still be moved and turned" {
  var plan = small_plan().replanted(planted("A1:left, A2:left")) else panic("two hedges fit")
  plan.move(at("A2"), at("B2"))
  plan.turn_hedge(at("B2"))
  expect plan.orchard() == planted("A1:left, B2:right, C3:boulder")
}

expect small_plan()
    .replanted(planted(each("A1:left, A2:left, A3:left", "C3:left", "A1:hive", "A1:boulder")))
  is none

test "a hill's ground takes any piece on every plot" {
  piece = each(Piece.tree(:crowheart), :hive, :hedge(:left), :press, :boulder, :long_grass)
  var ground = Plan.of_ground(Orchard())
  for plot in all_plots { ground.place(plot, piece) }

  expect ground.remaining(piece) > 0 and Plan.of_ground(ground.orchard()) == ground
  expect ground.dig_up(at("D3")) == piece
}

test "a piece that the ground covers goes first, and then the last by letter and number" {
  pieces = planted("K1:left, C3:right, B7:right, D1:left, B2:left, A1:hive")
  expect small_plan().salvaged(pieces).planted == planted("B2:left, B7:right")
  expect small_plan().salvaged(planted("C3:left, D1:left, K1:right")).planted
    == planted("D1:left, K1:right")
}
