// Two tabs that save at the same moment, so that neither has seen what the other wrote. The tabs of
// one test browser never do that. So each acts in a browser of its own, and then their writes meet.
import test_tabs { BrowserTab, css, open_tab }
import ./helpers/clicks {
  bottle, change_hill, click_plot, copy_hill, delete_hill, flip_hill, go_to, link_from, plant,
}
import ./helpers/openings { open_mill, open_on, open_with }
import ./helpers/readings { heading, known_gold, mills_pieces, piece_on, planted_plots }
import ./helpers/stored {
  Saves, mill_named, saved_plantings, saves, store_old_list, store_plantings,
}
import ./rules/drafts { Draft }
import ./rules/helpers { mill_draft, mills_orchard }

with test_tabs

// Where both tabs have written to one key, the later write stands.
fn merged(before: Saves, earlier: Saves, later: Saves) -> Saves {
  var both = copy earlier
  both.retain((key, _) => later.has(key) or not before.has(key))
  for key, text in later {
    if before.get(key) != text { both[key] = text }
  }

  both
}

fn store_all(tab: BrowserTab, wanted: Saves, is_heard: Bool = true) {
  held = saves(tab)
  for key in Set.of(held.keys() + wanted.keys()) {
    if held.get(key) != wanted.get(key) {
      tab.store(:local, key, wanted.get(key), is_heard: is_heard)
    }
  }
}

fn link_to_won_mill(title: Str) -> Text {
  tab = open_on(Draft { ..mill_draft(), title }, won_with: mills_orchard)
  store_plantings(tab, [("made/a", mills_orchard)])
  link_from(tab, "Copy link")
}

test "two links that are opened at once both keep their hills, listed alike in each tab" {
  set_time_limit(120s)
  (mill, weir) = (link_to_won_mill("Mill Bank"), link_to_won_mill("Weir Bank"))
  (first, second) = (open_tab(mill, browser: "first"), open_tab(weir, browser: "second"))
  both = merged(Saves(), saves(first), saves(second))
  for tab in [first, second] { store_all(tab, both) }
  headings = [heading(first), heading(second)]
  expect headings == ["Mill Bank, Hill 9 of 10", "Weir Bank, Hill 10 of 10"]
    or headings == ["Mill Bank, Hill 10 of 10", "Weir Bank, Hill 9 of 10"]

  first.reload()
  for i, title in ["Mill Bank", "Weir Bank"] {
    go_to(first, title)
    expect heading(first) == headings[i] and known_gold(first) == "Gold can be won with 3 pieces."
    expect mills_pieces(first) == ["Right hedge", "Hive", "Left hedge"]
  }
}

type Deed = make | change | flip | delete | receive | plant | win | plant_an_original

// The hills that one tab works on. The other's are all different.
data Side { made: Text, original: Text, link: Text }

fn act_on_side(tab: BrowserTab, deed: Deed, side: Side) {
  go_to(tab, if deed == :plant_an_original { side.original } else { side.made })
  match deed {
    :make => copy_hill(tab, name: "Upper {side.made}")
    :change => {
      change_hill(tab, () => plant(tab, "Boulder", "C3"))
      tab.click("Dig up and save")
    }
    :flip => flip_hill(tab)
    :delete => delete_hill(tab)
    :receive => tab.visit(side.link)
    :plant => plant(tab, "Left hedge", "A1")
    :win => bottle(tab)
    :plant_an_original => click_plot(tab, "A1")
  }
}

// What a player finds on each made hill, by its name, and what's saved of the originals.
fn survey(tab: BrowserTab) -> Map<Text, Text> {
  tab.click("Hill")
  made = tab.texts(css(".hill-name"))[8..].map(title => title)
  tab.press("escape")
  var found = Map.of(saved_plantings(tab).filter(it => not it.0.starts_with("made/")), it => it)
  for title in made {
    go_to(tab, title)
    pieces = ["A1", "C3", "D1", "D5", "H1"].map(name => piece_on(tab, name)).join(", ")
    found[title] = "{pieces}. {tab.count(css(".hill-picker .won-gold"))} gold. {known_gold(tab)}"
  }

  found
}

test "whatever two tabs do at once to different hills, each hill is as its own tab left it" {
  set_time_limit(600s)
  sides = [
    Side { made: "Mill Bank", original: "The Lonely Tree", link: link_to_won_mill("Mill Race") },
    Side { made: "Weir Bank", original: "Boulder Brow", link: link_to_won_mill("Weir Race") },
  ]
  tab = open_with([mill_named("a", "Mill Bank"), mill_named("b", "Weir Bank")])
  store_plantings(tab, [("made/a", mills_orchard), ("made/b", mills_orchard)])
  (before, at_first) = (saves(tab), survey(tab))

  // For each side and each deed, what's saved and what's found when it's done alone.
  var alone = Map<(Int, Deed), (Saves, Map<Text, Text>)>()
  for number, side in sides {
    for deed in Deed.all {
      store_all(tab, before)
      act_on_side(tab, deed, side)
      alone[(number, deed)] = (saves(tab), survey(tab))
      expect alone[(number, deed)].1 != at_first
    }
  }

  for at, first in Deed.all {
    for second in Deed.all[at..] {
      (earlier, later) = (alone[(0, first)], alone[(1, second)])
      store_all(tab, merged(before, earlier.0, later.0))
      expect (first, second, survey(tab)) == (first, second, merged(at_first, earlier.1, later.1))
    }
  }
}

// Does each from the same start, and then opens the page on what they have both saved.
fn at_once(tab: BrowserTab, first: fn(), second: fn()) {
  before = saves(tab)
  first()
  earlier = saves(tab)
  store_all(tab, before)
  tab.reload()
  second()
  store_all(tab, merged(before, earlier, saves(tab)))
  tab.reload()
}

const mill_side = Side { made: "Mill Bank", original: "", link: "" }

test "a hill that's planted just as another tab changes, flips or wins it keeps what has room" {
  set_time_limit(180s)
  (deed, names) = each((Deed.change, "A1 D1 E3"), (:flip, "G3 H1 I3 K1"), (:win, "A1 C3 D1 E3"))
  is_planted_last = each(true, false)
  tab = open_mill()
  store_plantings(tab, [("made/a", mills_orchard)])
  (first, second) = if is_planted_last { (deed, Deed.plant) } else { (Deed.plant, deed) }
  at_once(tab, () => act_on_side(tab, first, mill_side), () => act_on_side(tab, second, mill_side))

  // A change that digs something up saves the planting too, and the later save wins.
  expected = if deed == :change and not is_planted_last { "D1 E3" } else { names }
  expect planted_plots(tab) == expected
}

test "two hills of the old list that are deleted at once both stay deleted" {
  set_time_limit(120s)
  tab = open_tab("/")
  titles = ["Mill Bank", "Weir Bank", "Far Bank"]
  store_old_list(tab, titles.map(title => mill_named(title[..1], title)))
  weir_side = Side { ..mill_side, made: "Weir Bank" }
  at_once(
    tab,
    () => act_on_side(tab, :delete, mill_side),
    () => act_on_side(tab, :delete, weir_side),
  )
  expect survey(tab).keys() == ["Far Bank"]
}
