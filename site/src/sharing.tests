import test_tabs { open_tab }
import ./helpers { click_plot, go_to, piece_on }

with test_tabs

test "a friend who follows a link gets the orchard, and can go on from it" {
  tab = open_tab("/")
  go_to(tab, "The Wedding Field")
  click_plot(tab, "E1")
  tab.click("Copy link")
  address = "/?hill=wedding_field&plan=E1:hive"
  expect tab.copied() is some(link) and link.starts_with("http") and link.ends_with(address)

  friend = open_tab(address, browser: "friend")
  expect piece_on(friend, "E1") == "Hive" and piece_on(friend, "C1") == "Crowheart"
  click_plot(friend, "G1")
  friend.reload()
  expect piece_on(friend, "G1") == "Hive" and friend.address() == "/"
}

test "a link asks before it replaces the player's own work" {
  (answer, expected) = each(("Keep mine", "Hive"), ("Plant it", "Press"))
  tab = open_tab("/")
  click_plot(tab, "A1")
  tab.close()
  linked = open_tab("/?hill=home_farm&plan=A1:press,A2:left")
  linked.click(answer)
  expect piece_on(linked, "A1") == expected
}

test "a link that's damaged, or that cheats, plants nothing" {
  tab = open_tab(
    each(
      "/?hill=moon&plan=",
      "/?hill=home_farm",
      "/?hill=home_farm&plan=A1:hi",
      "/?hill=hedgers_bank&plan=D2:press",
    )
  )
  expect tab.is_visible("That link doesn't hold an orchard that fits its hill.")
  expect piece_on(tab, "C2") == "Dawn Blush"
}
