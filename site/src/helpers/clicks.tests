// What a player does on the page.
import test_tabs { BrowserTab, css }
import ./samples { sisters_orchard }

pub fn click_plot(tab: BrowserTab, name: Str) { tab.click(css("#plot-{name}")) }

pub fn plant(tab: BrowserTab, tool: Str, name: Str) {
  tab.click(tool)
  click_plot(tab, name)
}

pub fn type_all(tab: BrowserTab, entries: [(Str, Str)]) {
  for (field, text) in entries { tab.type(field, text) }
}

pub fn go_to(tab: BrowserTab, hill: Str) {
  tab.click("Hill")
  tab.click(css("[role=option]", text: hill))
}

pub fn clear_hill(tab: BrowserTab) {
  tab.click("Clear the hill")
  tab.click("Clear it")
}

pub fn finish_year(tab: BrowserTab) {
  tab.click("Run the year")
  tab.click("Skip to the cider")
}

pub fn bottle(tab: BrowserTab) {
  finish_year(tab)
  tab.click("Back to the hill")
}

pub fn replant(tab: BrowserTab) {
  tab.click("Cellar")
  tab.click("Replant this orchard")
}

// Clicks a button that copies a link, and returns the address in it.
pub fn link_from(tab: BrowserTab, button: Str) -> Text {
  tab.click(button)
  link = tab.copied() else panic("nothing was copied")
  link[link.find_last('/') else panic("that isn't a link")..]
}

pub fn plant_sisters_orchard(tab: BrowserTab) {
  go_to(tab, "The Two Sisters")
  for (name, tool) in sisters_orchard { plant(tab, tool, name) }
}

pub fn plant_mills_orchard(tab: BrowserTab) {
  for (tool, name) in [("Hive", "D1"), ("Right hedge", "C3"), ("Left hedge", "E3")] {
    plant(tab, tool, name)
  }
}

pub fn win_mill(tab: BrowserTab) {
  go_to(tab, "Mill Bank")
  plant_mills_orchard(tab)
  bottle(tab)
}
