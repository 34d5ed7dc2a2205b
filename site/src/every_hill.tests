// Plays each hill, and compares what the page prints with the model's account of the same orchard.
import test_tabs { BrowserTab, css, open_tab }
import ./helpers/clicks { finish_year }
import ./rules/helpers { planted, solution_to }
import ./rules/hills { Original, orders_of }
import ./rules/model { Pile, piles_of }
import ./rules/varieties { Variety }

with test_tabs

fn link_with(hill: Original, plan: Str) -> Text {
  "/?hill={hill.name}&plan={plan.replace(" ", "")}"
}

fn piles_on(hill: Original, plan: Str) -> List<Pile> {
  var orchard = planted(plan)
  for plot, piece in hill.puzzle().ground { orchard[plot] = piece }

  piles_of(orchard)
}

// A variety from several trees has its total, and then each tree's count.
fn label_line(variety: Variety, piles: [Pile]) -> Text? {
  match piles.filter(pile => pile.variety == variety) {
    [] => none
    [only] => "{only.count} {variety.title} from {only.tree.name()}"
    several => {
      trees = several.map(pile => "{pile.count} from {pile.tree.name()}")
      "{several.sum(pile => pile.count)} {variety.title} {trees.join(" ")}"
    }
  }
}

fn expect_labels(tab: BrowserTab, shelf: Str, hill: Original, piles: [Pile]) {
  var presses = Map<Text, List<Pile>>()
  for pile in piles.filter(it => it.is_pressed) {
    presses.get_or_insert(pile.plot.name(), []).push(pile)
  }

  expect tab.texts(css("{shelf} .origin")) == presses.map((_, _) => "{hill.title}")
  for press, lots in presses {
    label = "{shelf} .from-{press}"
    expect tab.texts(css("{label} li"))
      == Variety.all.filter_map(variety => label_line(variety, lots))
    expect tab.texts(css("{label} .total"))
      == ["{lots.sum(lot => lot.count)} apples, pressed at {press}"]
  }
}

test "every hill's labels are true on pressing day, and still true in the cellar" {
  set_time_limit(120s)
  tab = open_tab("/")
  var pressed = Map<Original, List<Text>>()
  for hill in Original.all {
    tab.visit(link_with(hill, solution_to(hill)))
    finish_year(tab)
    pressed[hill] = tab.texts(css(".label"))
    expect_labels(tab, ".pressing-day", hill, piles_on(hill, solution_to(hill)))
    expect tab.texts(css(".verdict")) == ["Every order filled. A gold ribbon!"]
    for order in orders_of(hill) {
      expect tab.texts(css(".is-{order.taste.name} > .customer")) == ["Sold to {order.customer}"]
    }
  }

  tab.reload()
  tab.click("Hill")
  expect tab.count(css("[role=option] .won-gold")) == Original.all.size
  tab.click(css("[role=option]", text: "Hedger's Bank"))
  tab.click("Cellar")
  expect tab.count(css(".rack")) == Original.all.size
  for i, hill in Original.all.reversed() {
    expect_labels(tab, ".rack:nth-of-type({i + 1})", hill, piles_on(hill, solution_to(hill)))
    expect tab.texts(css(".rack:nth-of-type({i + 1}) .label")) == pressed[hill]
  }
}

test "without its hedges, each solution's apples are all in the tally, the tree book and the picture" {
  set_time_limit(120s)
  tab = open_tab("/")
  for hill in Original.all {
    entries = solution_to(hill).split(',').list().map(entry => "{entry}")
    plan = entries.filter(it => not it.ends_with(":left") and not it.ends_with(":right")).join(",")
    piles = piles_on(hill, plan)
    (grown, lost) =
      (piles.sum(it => it.count), piles.sum(it => if it.is_pressed { 0 } else { it.count }))
    tab.visit(link_with(hill, plan))
    expect_tree_book(tab, piles)
    expect_tags(tab, piles)
    finish_year(tab)
    expect_labels(tab, ".pressing-day", hill, piles)
    expect tab.count(css(".loose-apple")) == lost
    expect tab.texts(css(".tally")) == [
      if lost == grown {
        "{grown} apples fell, and all stayed in the grass. They need a press in their way."
      } else {
        "{grown} apples fell: {grown - lost} pressed, and {lost} left in the grass."
      },
    ]
  }
}

fn expect_tags(tab: BrowserTab, piles: [Pile]) {
  var counts = Map<(Text, Bool), Int>()
  for pile in piles {
    counts.get_or_insert((pile.plot.name(), pile.is_pressed), 0) += pile.count
  }

  expect tab.count(css(".grass-tag, .press-tag")) == counts.size
  for (name, is_pressed), count in counts {
    if is_pressed {
      expect tab.texts(css("#pressed-{name}")) is [tag] and tag.ends_with(" {count}")
    } else {
      expect tab.texts(css("#lost-{name}")) == ["{count} lost"]
    }
  }
}

fn expect_tree_book(tab: BrowserTab, piles: [Pile]) {
  var counts = Map<(Text, Text), Int>()
  for pile in piles {
    place = if pile.is_pressed { "press {pile.plot.name()}" } else { "the grass" }
    counts.get_or_insert((pile.tree.name(), place), 0) += pile.count
  }

  var written = List<Text>()
  trees = tab.texts(css(".tree-book td:nth-child(2)"))
  for row, fall in tab.texts(css(".tree-book td:nth-child(5)")) {
    if fall.is_empty() { continue }
    for part in fall.split(',') { written.push("{trees[row]}: {part.trim()}") }
  }

  expect written.sorted()
    == counts.map(((tree, place), count) => "{tree}: {count} in {place}").sorted()
}
