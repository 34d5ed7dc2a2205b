// What a player does on the page.
import test_tabs { BrowserTab, css }
import ./samples { sisters_orchard }

pub fn click_plot(tab: BrowserTab, name: Str) { tab.click(css("#plot-{name}")) }

pub fn plant(tab: BrowserTab, tool: Str, name: Str) {
  tab.click(tool)
  click_plot(tab, name)
}

// Each is a plot, and the tool to use there.
pub fn plant_all(tab: BrowserTab, pieces: [(Text, Text)]) {
  for (name, tool) in pieces { plant(tab, tool, name) }
}

pub fn type_all(tab: BrowserTab, entries: [(Str, Str)]) {
  for (field, text) in entries { tab.type(field, text) }
}

pub fn go_to(tab: BrowserTab, hill: Str) {
  tab.click("Hill")
  tab.click(css("[role=option]", text: hill))
}

pub fn go_to_place(tab: BrowserTab, place: Int) {
  tab.click("Hill")
  tab.click(css("[role=option]:nth-of-type({place})"))
}

pub fn clear_hill(tab: BrowserTab) {
  tab.click("Clear the hill")
  tab.click("Clear it")
}

pub fn finish_year(tab: BrowserTab) {
  tab.click("Run the year")
  tab.click("Skip to the cider")
}

pub fn bottle(tab: BrowserTab) {
  finish_year(tab)
  tab.click("Back to the hill")
}

pub fn replant(tab: BrowserTab) {
  tab.click("Cellar")
  tab.click("Replant this orchard")
}

pub fn labels_in_cellar(tab: BrowserTab) -> List<Text> {
  tab.click("Cellar")
  labels = tab.texts(css(".label"))
  tab.click("Close")
  labels
}

// Clicks a button that copies a link, and returns the address in it.
pub fn link_from(tab: BrowserTab, button: Str) -> Text {
  tab.click(button)
  link = tab.copied() else panic("nothing was copied")
  link[link.find_last('/') else panic("that isn't a link")..]
}

pub fn plant_sisters_orchard(tab: BrowserTab) {
  go_to(tab, "The Two Sisters")
  plant_all(tab, sisters_orchard)
}

pub fn plant_mills_orchard(tab: BrowserTab) {
  plant_all(tab, [("D1", "Hive"), ("C3", "Right hedge"), ("E3", "Left hedge")])
}

pub fn win_mill(tab: BrowserTab) {
  go_to(tab, "Mill Bank")
  plant_mills_orchard(tab)
  bottle(tab)
}

pub fn copy_hill(tab: BrowserTab, name: Str? = none) {
  tab.click("Copy this hill")
  if name is some(typed) { tab.type("Name", typed) }
  tab.click("Save")
}

// Save may be left asking what to dig up.
pub fn change_hill(tab: BrowserTab, make_changes: fn()) {
  tab.click("Change this hill")
  make_changes()
  tab.click("Save")
}

// Changes only the hill's fields.
pub fn retype(tab: BrowserTab, entries: [(Str, Str)]) {
  change_hill(tab, () => type_all(tab, entries))
}

pub fn dig_up_if_asked(tab: BrowserTab) {
  if tab.count(css("dialog")) > 0 { tab.click("Dig up and save") }
}

pub fn flip_hill(tab: BrowserTab) { tab.click("Flip this hill") }

pub fn delete_hill(tab: BrowserTab) {
  tab.click("Delete this hill")
  tab.click("Delete it")
}
