import test_tabs { BrowserTab, css, open_tab }
import ./helpers/clicks {
  bottle, clear_hill, click_plot, copy_hill, delete_hill, flip_hill, go_to, link_from, plant,
  plant_all, replant, retype,
}
import ./helpers/openings { open_on, open_won_mill }
import ./helpers/readings {
  can_share, heading, known_gold, no_known_gold, piece_on, planted_plots, sisters_pieces,
}
import ./helpers/samples { sisters_orchard }
import ./helpers/stored { saved_hills, store_hills, store_plantings, stored_hill }
import ./rules/drafts { Draft }
import ./rules/helpers { mill_draft, mills_orchard }
import ./rules/parcels { cheating_words }
import ./rules/plans { shed_supplies }
import ./rules/plots { all_plots }
import ./rules/varieties { Variety }

with test_tabs

test "a friend gets the hill bare and can share it on, and then is asked about a planting" {
  set_time_limit(180s)
  tab = open_won_mill()
  clear_hill(tab)
  bare = link_from(tab, "Share this hill")
  expect tab.is_visible("Copied a link to this hill.")

  friend = open_tab(bare, browser: "friend")
  expect heading(friend) == "Mill Bank, Hill 9 of 9" and friend.address() == "/"
  expect friend.is_disabled("Clear the hill") and friend.count(css(".sprouting")) == 4
  expect known_gold(friend) == "Gold can be won with 3 pieces."
  expect can_share(friend) and link_from(friend, "Share this hill") == bare
  friend.click("Cellar")
  expect friend.has_text(css("dialog"), "Only cobwebs so far.")
  friend.click("Close")

  click_plot(friend, "A1")
  friend.visit(bare)
  expect heading(friend) == "Mill Bank, Hill 9 of 9" and piece_on(friend, "A1") == "Hive"

  plant(tab, "Hive", "D1")
  friend.visit(link_from(tab, "Copy link"))
  expect friend.is_visible("Plant the shared orchard?") and piece_on(friend, "A1") == "Hive"
  friend.click("Plant it")
  expect ["A1", "D1", "C3"].map(it => piece_on(friend, it)) == ["Open grass", "Hive", "Open grass"]
  expect heading(friend) == "Mill Bank, Hill 9 of 9"
}

test "neither link spells out the gold, even while it's planted, and only one plants it" {
  set_time_limit(120s)
  tab = open_won_mill()
  for (button, expected) in [("Share this hill", "Open grass"), ("Copy link", "Hive")] {
    link = link_from(tab, button)
    expect ["hive", "left", "right", "D1:"].all(word => not link.contains(word))
    expect piece_on(open_tab(link, browser: expected.replace(" ", "")), "D1") == expected
  }
}

test "a link that's cut off, or that cheats, is refused and changes nothing" {
  set_time_limit(120s)
  whole = link_from(open_on(mill_draft(), won_with: mills_orchard), "Share this hill")
  links: List<Text> = [whole[..whole.size / 2], "/?made=", "/?visit=moon"]
  friend = open_tab("/", browser: "friend")
  for link in links + cheating_words().map(word => "/?made={word}") {
    friend.visit(link)
    expect friend.is_visible("That link is damaged, or doesn't show that its hill can be won.")
    expect heading(friend) == "Home Farm, Hill 1 of 8" and friend.stored_keys(:local).is_empty()
  }
}

test "a link improves the known gold of a hill that's listed, and never its ribbon" {
  set_time_limit(120s)
  tab = open_on(mill_draft(), won_with: mills_orchard)
  of_three = link_from(tab, "Share this hill")
  store_hills(tab, [stored_hill("a", mill_draft(), won_with: "{mills_orchard},K1:left")])
  of_four = link_from(tab, "Share this hill")
  friend = open_tab("/", browser: "friend")
  for (link, pieces) in [(of_four, 4), (of_three, 3), (of_four, 3)] {
    friend.visit(link)
    expect known_gold(friend) == "Gold can be won with {pieces} pieces."
    expect heading(friend) == "Mill Bank, Hill 9 of 9"
  }
}

test "an original can be shared bare too, which leaves the planting alone" {
  tab = open_tab("/?hill=two_sisters&plan=A1:hive")
  link = link_from(tab, "Share this hill")
  go_to(tab, "Home Farm")
  tab.visit(link)
  expect heading(tab) == "The Two Sisters, Hill 4 of 8" and piece_on(tab, "A1") == "Hive"
  expect piece_on(open_tab(link, browser: "friend"), "A1") == "Open grass"
}

test "a link to an unaltered copy of an original plants the original, and adds no hill" {
  set_time_limit(120s)
  tab = open_tab("/?visit=two_sisters")
  copy_hill(tab)
  plant_all(tab, sisters_orchard)
  bottle(tab)
  expect heading(tab) == "The Two Sisters, Hill 9 of 9, gold"
  friend = open_tab(link_from(tab, "Copy link"), browser: "friend")
  expect heading(friend) == "The Two Sisters, Hill 4 of 8" and sisters_pieces(friend) == 7
}

test "a link with the longest texts and a piece on almost every plot arrives whole" {
  set_time_limit(120s)
  var draft = Draft { ..mill_draft(), title: "🍎".repeat(40), story: "🍏".repeat(200) }
  draft.orders[0].customer = "🍐".repeat(30)
  for supply in shed_supplies { draft.shed[supply] = "9" }

  // None of these trees is near the hive, or in an apple's way.
  spare = all_plots.filter(plot => plot.column > 5 or plot.column == 0 or plot.row == 6)
  trees = List.filled_by(spare.size, i => "{spare[i].name()}:{Variety.all[i % 6].name}")
  orchard = "{mills_orchard},{trees.join(",")}"
  tab = open_on(draft, won_with: orchard)
  store_plantings(tab, [("made/a", orchard)])
  link = link_from(tab, "Copy link")

  // Many servers refuse an address that's longer.
  expect link.size < 8000
  friend = open_tab(link, browser: "friend")
  expect friend.texts(css(".hill-title, .story")) == [draft.title, draft.story]
  expect known_gold(friend) == "Gold can be won with 50 pieces."
    and friend.count(css(".movable")) == 50
}

type Meanwhile = flip | rename | delete | enlarge | restore | bring_back

fn interfere(tab: BrowserTab, deed: Meanwhile) {
  match deed {
    :flip => flip_hill(tab)
    :rename => retype(tab, [("Name", "Weir Bank")])
    :enlarge => retype(tab, [("Hedges in the shed", "4")])
    :restore => retype(tab, [("Name", "Mill Bank"), ("Hedges in the shed", "3")])
    :bring_back => replant(tab)
    :delete => delete_hill(tab)
  }
}

// Returns a tab that's asking whether to plant a link's lone hive over the mill's orchard.
fn ask_about_link(tab: BrowserTab) -> BrowserTab {
  store_plantings(tab, [("made/a", "D1:hive")])
  link = link_from(tab, "Copy link")
  store_plantings(tab, [("made/a", mills_orchard)])
  asking = open_tab(link)
  expect asking.is_visible("Plant the shared orchard?")
  asking
}

test "a link's hill has its known gold, though another tab acts while its question is open" {
  set_time_limit(120s)
  (deed, place) = each((Meanwhile.flip, 10), (:rename, 10), (:delete, 9))
  tab = open_on(mill_draft(), won_with: mills_orchard)
  asking = ask_about_link(tab)
  interfere(tab, deed)
  asking.click("Plant it")
  expect heading(asking) == "Mill Bank, Hill {place} of {place}"
  expect piece_on(asking, "D5") == "Press" and planted_plots(asking) == "D1"
  expect known_gold(asking) == "Gold can be won with 3 pieces." and can_share(asking)
}

test "whatever happens behind a link's question, the hill that it plants has the link's gold" {
  set_time_limit(300s)
  first = each(Meanwhile.flip, :rename, :delete, :enlarge)
  tab = open_won_mill()
  start = saved_hills(tab)
  for second in Meanwhile.all {
    if first == :delete and second != :bring_back { continue }
    store_hills(tab, [])
    store_hills(tab, start)
    go_to(tab, "Mill Bank")
    asking = ask_about_link(tab)
    for deed in [first, second] { interfere(tab, deed) }
    if second == :bring_back { expect known_gold(tab) == no_known_gold }

    // A hill that a bottle has brought back has its own planting to ask about.
    while asking.is_visible("Plant it") { asking.click("Plant it") }
    expect (second, known_gold(asking)) == (second, "Gold can be won with 3 pieces.")
    expect piece_on(asking, "D5") == "Press" and planted_plots(asking) == "D1"
    asking.close()
  }
}
