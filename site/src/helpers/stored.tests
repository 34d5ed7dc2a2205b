// What the browser has saved, which a test reads, or writes as another tab would.
import test_tabs { BrowserTab, open_tab }
import ../rules/drafts { Draft }
import ../rules/helpers { mill_draft, planted }
import ../rules/made { MadeHill }

// All that the browser has saved.
pub type Saves = Map<Text, Text>

pub fn saves(tab: BrowserTab) -> Saves {
  Map.of(
    tab.stored_keys(:local),
    key => (key, tab.stored(:local, key) else panic("a key has gone")),
  )
}

// Each hill's name in a save, and what's planted there, in the order of the names.
pub type Plantings = List<(Text, Text)>

// A key, and a made hill as the browser saves it, after a year with this orchard if there is one.
pub fn line_for(key: Str, draft: Draft, won_with: Str? = none) -> Text {
  var hill = MadeHill.of(draft) else panic("it's outside the limits")
  if won_with is some(orchard) { hill.record_year(planted(orchard)) }
  "{key} {hill.write()}"
}

pub fn named_line(key: Str, title: Str) -> Text { line_for(key, Draft { ..mill_draft(), title }) }

// The saves whose keys begin with the prefix, which is left off.
fn saved_under(tab: BrowserTab, prefix: Str) -> List<(Text, Text)> {
  tab.stored_keys(:local)
    .sorted()
    .filter_map(key => (Text(try key.strip_prefix(prefix)), try tab.stored(:local, key)))
}

fn store_under(tab: BrowserTab, prefix: Str, wanted: [(Text, Text)], is_heard: Bool) {
  for (name, _) in saved_under(tab, prefix) {
    if wanted.all(it => it.0 != name) { tab.store(:local, prefix + name, none, is_heard: is_heard) }
  }

  for (name, text) in wanted { tab.store(:local, prefix + name, text, is_heard: is_heard) }
}

pub fn saved_plantings(tab: BrowserTab) -> Plantings { saved_under(tab, "planting/") }

// Each is a key, a space and a hill, oldest first.
pub fn saved_hills(tab: BrowserTab) -> List<Text> {
  hills = saved_under(tab, "hill/made/").sorted_by(it => it.0.cut('.').0.to_int() else 0)
  hills.map(((key, text)) => "{key} {text}")
}

// These two stand for another tab, which leaves just these plantings, or just these hills.
pub fn store_plantings(tab: BrowserTab, plantings: Plantings, is_heard: Bool = true) {
  store_under(tab, "planting/", plantings, is_heard)
}

pub fn store_hills(tab: BrowserTab, lines: [Text], is_heard: Bool = true) {
  hills = lines.map(line => (Text(line.cut(' ').0), Text(line.cut(' ').1 else "")))
  store_under(tab, "hill/made/", hills, is_heard)
}

pub fn open_with(lines: [Text]) -> BrowserTab {
  tab = open_tab("/")
  store_hills(tab, lines)
  tab
}
