import ./helpers { design_of, mill_draft }
import ./hills { originals }

fn accepts(change: fn(edit Draft)) -> Bool {
  var draft = mill_draft()
  change(edit draft)
  draft.design() is not none
}

test "every original is within the limits, and its draft gives it back" {
  for hill in originals { expect Draft.of(hill.design).design() == hill.design }
}

test "a text is measured in characters, without the spaces around it" {
  letter = each("a", "Ä", "🍎")
  for size in [0, 1, 30, 31, 40, 41, 200, 201] {
    text = " \u{a0}{letter.repeat(size)}\t\n"
    expect accepts(it => it.title = copy text) == (1 <= size <= 40)
    expect accepts(it => it.story = copy text) == (size <= 200)
    expect accepts(it => it.orders[0].customer = copy text) == (1 <= size <= 30)
  }

  expect design_of(Draft { ..mill_draft(), title: "  Mill  Bank " }).title == "Mill  Bank"
}

test "each number is taken just when it's within its limits" {
  for number in [-1, 0, 1, 9, 10, 30, 31, 500, 501] {
    for supply in shed_supplies {
      expect accepts(it => it.shed[supply] = " {number} ")
        == (0 <= number <= if supply == :hedge { 30 } else { 9 })
    }

    expect accepts(it => it.orders[0].apples = "{number}") == (1 <= number <= 500)
  }

  for count in 0..=7 {
    expect accepts(it => it.orders[0].wish = :varieties(count)) == (2 <= count <= 6)
  }
}

test "what isn't a whole number is refused" {
  typed = each("", "2.5", "1e1", "two", "1 2", "99999999999999999999")
  expect not accepts(it => it.shed[:hive] = typed)
  expect not accepts(it => it.orders[0].apples = typed)
}

test "there are one to three orders, and no two for one taste" (tastes: List<Taste>) {
  orders = tastes.map(taste => DraftOrder { ..mill_draft().orders[0], taste })
  expect accepts(it => it.orders = copy orders)
    == (tastes.size > 0 and Set.of(tastes).size == tastes.size)
}

test "no draft puts a boulder in the shed, or gets by with a ground that can't be read" {
  var draft = mill_draft()
  draft.shed[:boulder] = "3"
  expect design_of(draft) == design_of(mill_draft())
  expect not accepts(it => it.ground = "A1:pear")
}
