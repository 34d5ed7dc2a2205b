import test_tabs { css, open_tab, wait }
import ./helpers/clicks { click_plot, go_to, plant_sisters_orchard }
import ./helpers/readings { piece_on, planted_plots, sisters_pieces }
import ./helpers/samples { full_farm }
import ./rules/helpers { planted, solution_to }

with test_tabs

test "a friend who follows a link gets the orchard, and can go on from it" {
  tab = open_tab("/")
  go_to(tab, "The Wedding Field")
  click_plot(tab, "E1")
  tab.click("Copy link")
  address = "/?hill=wedding_field&plan=E1:hive"
  expect tab.is_visible("Copied a link to this orchard.") and tab.count(css("dialog")) == 0
  expect tab.copied() is some(link) and link.starts_with("http") and link.ends_with(address)

  friend = open_tab(address, browser: "friend")
  expect piece_on(friend, "E1") == "Hive" and piece_on(friend, "C1") == "Crowheart"
  click_plot(friend, "G1")
  friend.reload()
  expect piece_on(friend, "G1") == "Hive" and friend.address() == "/"
}

test "a link asks before it replaces the player's own work" {
  (answer, expected) = each(("Keep mine", "Hive"), ("Plant it", "Press"))
  tab = open_tab("/")
  click_plot(tab, "A1")
  tab.close()
  linked = open_tab("/?hill=home_farm&plan=A1:press,A2:left")
  linked.click(answer)
  expect piece_on(linked, "A1") == expected
}

test "a link that's damaged, or that cheats, plants nothing" {
  tab = open_tab(
    each(
      "/?hill=moon&plan=",
      "/?hill=home_farm",
      "/?hill=home_farm&plan=A1:hi",
      "/?hill=hedgers_bank&plan=D2:press",
    )
  )
  expect tab.is_visible("That link doesn't hold an orchard that fits its hill.")
  expect piece_on(tab, "C2") == "Dawn Blush"
}

test "a link to an original that's cut off between two pieces is planted without a word" {
  tab = open_tab("/?hill=two_sisters&plan=D6:left,E3:hive")
  expect planted_plots(tab) == "D6 E3"
  expect piece_on(tab, "D6") == "Left hedge" and piece_on(tab, "E3") == "Hive"
  expect tab.count(css(".toast")) == 0 and tab.count(css("dialog")) == 0
}

type RefusingCopier {}

RefusingCopier is Copier {
  fn copy_text(self, _text: Str) -> Copier.copy_text { :refused }
}

test "a link that the browser won't copy is shown, selected, until the player closes it"
    with Copier = RefusingCopier {} {
  tab = open_tab("/")
  plant_sisters_orchard(tab)
  tab.click("Copy link")
  expect not tab.has_text(css("body"), "Copied") and tab.copied() is none
  wait(1m)
  expect tab.is_visible("The link wasn't copied")
  link = tab.value("Link to this orchard")
  expect tab.is_focused("Link to this orchard")
  expect tab.attribute("Link to this orchard", "data-selected") == "{link.size}"
  tab.click("Close")
  expect tab.count(css("dialog")) == 0

  address = link.strip_prefix("https://page.test") else panic("the link is to another site")
  friend = open_tab(address, browser: "friend")
  expect sisters_pieces(friend) == 7
}

test "on every hill, whatever keeps a link from being copied, the player is shown all of it"
    with Copier = RefusingCopier {} {
  set_time_limit(120s)
  tab = open_tab("/")
  tab.resize(390, 800)
  for i, hill in Original.all {
    plan = if hill == :home_farm { full_farm() } else { solution_to(hill) }
    address = "/?hill={hill.name}&plan={write_orchard(planted(plan))}"
    tab.visit(address)
    if i % 2 == 1 { Copier.copy_text.answer_next(:malformed) }
    tab.click("Copy link")
    expect not tab.has_text(css("body"), "Copied")
    expect tab.value("Link to this orchard").ends_with(address)
    field = tab.bounding_box("Link to this orchard")
    expect field.x >= 0.0 and field.x + field.width <= 390.0 and field.y + field.height <= 800.0
  }
}
