import test_tabs { css, open_tab }
import ./helpers/clicks { click_plot, go_to, plant, plant_sisters_orchard }
import ./helpers/readings { plots_under }

with test_tabs

test "each stream of apples is drawn along the plots that it crosses" {
  tab = open_tab("/")
  expect tab.count(css(".track")) == 5
  for track in [
    "C2-C3-C4-C5-C6.is-dawn_blush",
    "D1-D2-D3-C4-C5-C6.is-rusty_monk",
    "D1-D2-D3-E4-E5-F5-G6-G7.is-rusty_monk",
    "G2-G3-G4-G5-G6-G7.is-green_vixen",
    "I1-I2-I3-H3-H4-G5-G6-G7.is-honey_bell",
  ] {
    expect tab.count(css("#track-{track}")) == 1
  }

  line = tab.attribute(css(".track.is-honey_bell"), "d") else ""
  expect plots_under(line).join(" ") == "I1 I2 I3 H3 H4 G5 G6 G7"
}

test "each press is tagged with its blend, and says what will roll into it" {
  tab = open_tab("/")
  expect tab.texts(css("#pressed-C6")) == ["Sweet 14"]
    and tab.texts(css("#pressed-G7")) == ["Sharp 26"]
  tab.hover(css("#plot-G7"))
  expect tab.has_text(
    css(".field-note"),
    "wins. 12 Green Vixen, 8 Honey Bell and 6 Rusty Monk will end up here.",
  )
}

test "a hedge that's turned away leaves its apples in the grass" {
  tab = open_tab("/")
  tab.click("Fall")
  expect tab.count(css("#piece-D1 .fruit")) == 12 and tab.count(css(".loose-apple")) == 0
  click_plot(tab, "F5")
  expect tab.texts(css("#pressed-G7")) == ["Sharp 20"]
  expect tab.count(css(".loose-apple")) == 6 and tab.count(css(".loose-apple.is-rusty_monk")) == 6
}

test "a press further up takes the apples from the one below" {
  tab = open_tab("/")
  plant(tab, "Press", "G4")
  expect tab.texts(css("#pressed-G4")) == ["Sharp 12"]
    and tab.texts(css("#pressed-G7")) == ["Sweet 14"]
}

test "picking a tool shows the season that it's for" {
  tab = open_tab("/")
  tab.click("Left hedge")
  expect tab.count(css(".in-fall")) == 1 and tab.count(css(".range")) == 0
  tab.click("Crowheart")
  expect tab.count(css(".in-spring")) == 1 and tab.count(css(".range")) == 2
}

test "the tree book accounts for each tree's apples" {
  tab = open_tab("/")
  click_plot(tab, "F5")
  expect tab.texts(css(".tree-book td:nth-child(2)")) == ["C2", "D1", "G2", "I1", "J3"]
  expect tab.texts(css(".tree-book td:nth-child(4)")) == ["8", "12", "12", "8", "0"]
  expect tab.texts(css(".tree-book td:nth-child(5)"))
    == ["8 in press C6", "6 in press C6, 6 in the grass", "12 in press G7", "8 in press G7", ""]
  expect tab.is_visible("Pollen from the Green Vixen at G2 in weeks 3 and 4.")
}

test "in spring and in fall, each plot where apples stay in the grass is tagged with their number" {
  tab = open_tab("/")
  go_to(tab, "Hedger's Bank")
  click_plot(tab, "F1")
  for season in ["Spring", "Fall"] {
    tab.click(season)
    expect ["D4", "G7", "I6"].flat_map(name => tab.texts(css("#lost-{name}")))
      == ["8 lost", "4 lost", "4 lost"]
    expect tab.count(css(".grass-tag")) == 3 and tab.count(css(".press-tag")) == 0
  }

  plant_sisters_orchard(tab)
  expect tab.count(css(".grass-tag")) == 0 and tab.count(css(".press-tag")) == 2
}
