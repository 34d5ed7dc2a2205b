import ./harvest { gather }
import ./helpers { solution_to }
import ./orchard { write_orchard }
import ./orders { Ribbon, ribbon_for }

test "every hill can be played for a gold ribbon, and none starts with a ribbon" {
  for hill in Original.all {
    solved =
      hill.puzzle().read_plan(solution_to(hill)) else panic("the solution doesn't fit the hill")
    expect (hill, ribbon_for(orders_of(hill), gather(solved.orchard())))
      == (hill, some(Ribbon.gold))
    expect ribbon_for(orders_of(hill), gather(hill.hill().first_plan().orchard())) is none
  }
}

test "no hill has two orders that one blend could fill" {
  for hill in Original.all {
    tastes = orders_of(hill).map(order => order.taste)
    expect Set.of(tastes).size == tastes.size
  }
}

test "a hill's name gives back its id" (key: Text) {
  for id in Original.all.map(original => HillId.original(original)) + [HillId.made(key)] {
    expect HillId.from_name(id.name()) == id
  }
}

expect HillId.from_name("moon") is none

// The cellar works an old bottle's label out again, so a change to a hill would falsify it.
test "each hill has the name and the ground that its bottles were pressed on" {
  expect Original.all.map(hill => "{hill.name} {ground_of(hill)}") == [
    "home_farm  | D3 I6 | A5 A6 B6 K5",
    "lonely_tree F2:dawn_blush | B3 J5 | E6 F5 F6 G6",
    "hedgers_bank D1:honey_bell,F7:press,H1:crowheart | B5 H3 | A2 D4 F4 I6 J6",
    "two_sisters C7:press,F1:dawn_blush,F3:rusty_monk,I7:press | B2 J3 | E7 F6 F7 G7",
    "boulder_brow F7:press | B5 C3 D4 E3 E6 F4 G3 G6 H4 I3 J5 | A7 K7",
    "queens_knoll F2:hive | B3 F5 J3 | A6 B7 J7 K6",
    "early_and_late B1:dawn_blush,D7:press,H7:press,J1:frost_nip | B4 J4 | A6 F5 F6 K6",
    "wedding_field C1:crowheart,F7:press,I1:rusty_monk | C5 F3 I5 | A4 D7 F1 H7 K4",
  ]
}

// Lists the landmarks, the boulders and the long grass.
fn ground_of(hill: Original) -> Text {
  var ground = hill.puzzle().ground
  scattered = [Piece.boulder, :long_grass].map(
    kind => ground.keys()
      .filter(it => ground.get(it) == kind)
      .map(it => it.name())
      .sorted()
      .join(" ")
  )
  ground.retain((_, piece) => piece is not :boulder | :long_grass)
  "{write_orchard(ground)} | {scattered.join(" | ")}"
}

// A save, a link or a vintage that needs more than the shed has is dropped, so no shed may shrink.
test "each hill has the shed that its saved orchards were planted from" {
  pieces = Variety.all.map(variety => Piece.tree(variety)) + [Piece.hive, :hedge(:left), :press]
  expect Original.all.map(hill => pieces.map(piece => hill.puzzle().bare_plan().remaining(piece)))
    == [
      [5, 5, 5, 5, 5, 5, 6, 24, 4],
      [1, 1, 0, 1, 0, 0, 1, 0, 2],
      [0, 0, 0, 0, 0, 0, 1, 5, 0],
      [0, 0, 0, 0, 0, 0, 1, 7, 0],
      [0, 1, 2, 1, 0, 0, 1, 4, 0],
      [1, 1, 1, 1, 1, 1, 0, 5, 3],
      [0, 1, 1, 1, 1, 0, 2, 9, 0],
      [2, 0, 2, 2, 0, 1, 2, 10, 1],
    ]
}
