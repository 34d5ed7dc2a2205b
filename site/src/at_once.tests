// Two tabs that save at the same moment, so that neither has seen what the other wrote. The tabs of
// one test browser never do that. So each acts in a browser of its own, and then their writes meet.
import test_tabs { BrowserTab, open_tab }
import ./helpers {
  Saves, go_to, heading, known_gold, line_for, link_from, mills_pieces, open_with, saves,
  store_plantings,
}
import ./rules/drafts { Draft }
import ./rules/helpers as rule_helpers { mill_draft, mills_orchard }

with test_tabs

// Where both tabs have written to one key, the later write stands.
fn merged(before: Saves, earlier: Saves, later: Saves) -> Saves {
  var both = copy earlier
  both.retain((key, _) => later.has(key) or not before.has(key))
  for key, text in later {
    if before.get(key) != text { both[key] = text }
  }

  both
}

fn store_all(tab: BrowserTab, wanted: Saves, is_heard: Bool = true) {
  held = saves(tab)
  for key in Set.of(held.keys() + wanted.keys()) {
    if held.get(key) != wanted.get(key) {
      tab.store(:local, key, wanted.get(key), is_heard: is_heard)
    }
  }
}

fn link_to(title: Str) -> Text {
  tab = open_with([line_for("a", Draft { ..mill_draft(), title }, won_with: mills_orchard)])
  store_plantings(tab, [("made/a", mills_orchard)])
  go_to(tab, title)
  link_from(tab, "Copy link")
}

test "two links that are opened at once both keep their hills, listed alike in each tab" {
  set_time_limit(120s)
  (mill, weir) = (link_to("Mill Bank"), link_to("Weir Bank"))
  (first, second) = (open_tab(mill, browser: "first"), open_tab(weir, browser: "second"))
  both = merged(Saves(), saves(first), saves(second))
  for tab in [first, second] { store_all(tab, both) }
  headings = [heading(first), heading(second)]
  expect headings == ["Mill Bank, Hill 9 of 10", "Weir Bank, Hill 10 of 10"]
    or headings == ["Mill Bank, Hill 10 of 10", "Weir Bank, Hill 9 of 10"]

  first.reload()
  for i, title in ["Mill Bank", "Weir Bank"] {
    go_to(first, title)
    expect heading(first) == headings[i] and known_gold(first) == "Gold can be won with 3 pieces."
    expect mills_pieces(first) == ["Right hedge", "Hive", "Left hedge"]
  }
}
