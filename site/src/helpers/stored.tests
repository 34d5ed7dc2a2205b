// What the browser has saved, which a test reads, or writes as another tab would.
import test_tabs { BrowserTab }
import ../rules/drafts { Draft }
import ../rules/helpers { mill_draft, planted }
import ../rules/made { MadeHill }

// All that the browser has saved.
pub type Saves = Map<Text, Text>

pub fn saves(tab: BrowserTab) -> Saves {
  Map.of(
    tab.stored_keys(:local),
    key => (key, tab.stored(:local, key) else panic("a key has gone")),
  )
}

// Each hill's name in a save, and what's planted there, in the order of the names.
pub type Plantings = List<(Text, Text)>

// A made hill's key, and the text that the browser has under it.
pub data StoredHill { key: Text, text: Text }

// The hill is as it would be after a year with that orchard, if there is one.
pub fn stored_hill(key: Str, draft: Draft, won_with: Str? = none) -> StoredHill {
  var hill = MadeHill.of(draft) else panic("it's outside the limits")
  if won_with is some(orchard) { hill.record_year(planted(orchard)) }
  StoredHill { key, text: hill.write() }
}

pub fn mill_named(key: Str, title: Str) -> StoredHill {
  stored_hill(key, Draft { ..mill_draft(), title })
}

// The saves whose keys begin with the prefix, which is left off.
fn saved_under(tab: BrowserTab, prefix: Str) -> List<(Text, Text)> {
  tab.stored_keys(:local)
    .sorted()
    .filter_map(key => (Text(try key.strip_prefix(prefix)), try tab.stored(:local, key)))
}

fn store_under(tab: BrowserTab, prefix: Str, wanted: [(Text, Text)], is_heard: Bool) {
  for (name, _) in saved_under(tab, prefix) {
    if wanted.all(it => it.0 != name) { tab.store(:local, prefix + name, none, is_heard: is_heard) }
  }

  for (name, text) in wanted { tab.store(:local, prefix + name, text, is_heard: is_heard) }
}

pub fn saved_plantings(tab: BrowserTab) -> Plantings { saved_under(tab, "planting/") }

// They're oldest first.
pub fn saved_hills(tab: BrowserTab) -> List<StoredHill> {
  hills = saved_under(tab, "hill/made/").map(((key, text)) => StoredHill { key, text })
  hills.sorted_by(hill => hill.key.cut('.').0.to_int() else 0)
}

// These two stand for another tab, which leaves just these plantings, or just these hills.
pub fn store_plantings(tab: BrowserTab, plantings: Plantings, is_heard: Bool = true) {
  store_under(tab, "planting/", plantings, is_heard)
}

pub fn store_hills(tab: BrowserTab, hills: [StoredHill], is_heard: Bool = true) {
  store_under(tab, "hill/made/", hills.map(hill => (hill.key, hill.text)), is_heard)
}

// Only old saves have this list.
pub fn store_old_list(tab: BrowserTab, hills: [StoredHill]) {
  tab.store(:local, "made", hills.map(hill => "{hill.key} {hill.text}").join("\n"))
}
