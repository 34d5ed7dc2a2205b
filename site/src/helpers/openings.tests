// The ways that a test begins with made hills.
import test_tabs { BrowserTab, open_tab }
import ../rules/drafts { Draft }
import ../rules/helpers { mill_draft }
import ./clicks { bottle, go_to, plant_mills_orchard }
import ./stored { StoredHill, store_hills, stored_hill }

// The tab is on Home Farm.
pub fn open_with(hills: [StoredHill]) -> BrowserTab {
  tab = open_tab("/")
  store_hills(tab, hills)
  tab
}

// The tab is on the only made hill, whose key is "a". Even if it has been won, nothing is planted.
pub fn open_on(draft: Draft, won_with: Str? = none) -> BrowserTab {
  tab = open_with([stored_hill("a", draft, won_with: won_with)])
  go_to(tab, draft.title)
  tab
}

pub fn open_mill() -> BrowserTab { open_on(mill_draft()) }

// It's won by playing, so it has its orchard, its Undo and its bottle.
pub fn open_won_mill() -> BrowserTab {
  tab = open_mill()
  plant_mills_orchard(tab)
  bottle(tab)
  tab
}
