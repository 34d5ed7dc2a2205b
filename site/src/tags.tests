// Every number on the hill can be read, whatever is planted and however wide the window is.
import random
import test_tabs { BoundingBox, BrowserTab, css, open_tab }
import ./helpers/clicks { click_plot }
import ./helpers/openings { open_mill, open_on }
import ./helpers/readings { piece_on }
import ./helpers/samples { crowded_ground }
import ./helpers/stored { store_hills, store_plantings, stored_hill }
import ./rules/drafts { Draft }
import ./rules/harvest { gather }
import ./rules/heaps { heaps_of }
import ./rules/helpers { mill_draft, planted }
import ./rules/plots { Plot, all_plots }
import ./scene/perspective { scale_at }

with test_tabs

const tags = ".crop-tag, .press-tag, .grass-tag"

fn surrounds(outer: BoundingBox, inner: BoundingBox) -> Bool {
  outer.x <= inner.x
    and outer.y <= inner.y
    and inner.x + inner.width <= outer.x + outer.width
    and inner.y + inner.height <= outer.y + outer.height
}

// Says which texts are cut off, or lie under anything but their own tag.
fn hidden_texts(tab: BrowserTab) -> List<Text> {
  (stage, boxes) = (tab.bounding_box(css(".stage")), tab.bounding_boxes(css(tags)))
  var hidden = List<Text>()
  for (selector, own_tags) in [(":is({tags}) text", 1), (".marker", 0)] {
    texts = tab.texts(css(selector))
    for i, box in tab.bounding_boxes(css(selector)) {
      if not surrounds(stage, box) or boxes.count(tag => tag.overlaps(box)) != own_tags {
        hidden.push(texts[i])
      }
    }
  }

  hidden
}

test "tags that are side by side leave each other's numbers whole" {
  set_time_limit(120s)
  (plan, expected) = each(
    (
      "I3:dawn_blush,J1:rusty_monk,I2:hive,J2:press",
      "crop-I3 8, crop-J1 8, pressed-J2 Bitter 8, lost-H7 4 lost, lost-J7 4 lost",
    ),
    (
      "J5:rusty_monk,K4:dawn_blush,K3:green_vixen,J4:hive",
      "crop-J5 12, crop-K3 8, crop-K4 8, lost-K4 4 lost, lost-K5 10 lost, lost-H7 1 lost, "
        + "lost-J7 13 lost",
    ),
  )
  tab = open_tab("/?hill=home_farm&plan={plan}")
  for width in [1280, 390, 320] {
    tab.resize(width, 800)
    entries = expected.split(',').list().map(entry => entry.trim().cut(' '))
    expect tab.count(css(tags)) == entries.size
    for (id, text) in entries { expect tab.texts(css("#{id}")) is [shown] and shown == text }
    expect (width, hidden_texts(tab)) == (width, [])
  }
}

test "apples that stay under their own tree don't hide its tag" {
  tab = open_tab("/?hill=home_farm&plan=E7:dawn_blush,F7:rusty_monk,F6:hive")
  for width in [1280, 390] {
    tab.resize(width, 800)
    for name in ["E7", "F7"] {
      expect tab.texts(css("#crop-{name}, #lost-{name}")) == ["8", "8 lost"]
      expect not tab.bounding_box(css("#crop-{name}"))
        .overlaps(tab.bounding_box(css("#lost-{name}")))
    }
  }
}

test "no tag in row 7 touches a letter or a number, at any width" {
  set_time_limit(120s)
  tab = open_tab("/")

  // These drop apples all along row 7, in its high columns and its low ones.
  trees = "A7:dawn_blush,B5:rusty_monk,C5:dawn_blush,D5:rusty_monk,E5:dawn_blush,F5:rusty_monk,"
    + "G5:green_vixen,H5:honey_bell,I7:crowheart,J5:green_vixen,K6:honey_bell,"
    + "B4:hive,C6:hive,E4:hive,H4:hive,J6:hive"
  for presses in ["D7:press,E7:press,F7:press,K7:press", "D7:press,G7:press,H7:press,J7:press"] {
    store_plantings(tab, [("home_farm", "{trees},{presses}")])
    expect tab.count(css(".press-tag")) == 4 and tab.count(css(".grass-tag")) >= 4
    for width in [1280, 700, 640, 390] {
      tab.resize(width, 800)
      markers = tab.bounding_boxes(css(".marker"))
      for tag in tab.bounding_boxes(css(".press-tag, .grass-tag, .crop-tag")) {
        expect not markers.any(marker => marker.overlaps(tag))
      }
    }
  }
}

test "on a hill with every plot taken, no tag on the grass touches another" {
  set_time_limit(120s)
  tab = open_on(Draft { ..mill_draft(), ground: crowded_ground() })
  boxes = tab.bounding_boxes(css(".grass-tag"))
  expect boxes.size == 10 and boxes.all(tag => boxes.count(other => other.overlaps(tag)) == 1)
}

// The plots that these tags are nearest to.
fn nearest_plots(tab: BrowserTab, selector: Str) -> Set<Plot> {
  if tab.count(css(selector)) == 0 { return Set() }
  targets = tab.bounding_boxes(css(".target"))
  Set.of(tab.bounding_boxes(css(selector)).map(tag => {
    gaps = targets.map(target => gap_between(target, tag))
    all_plots[gaps.find_where(gap => gaps.all(other => gap <= other)) else panic("there's no plot")]
  }))
}

fn gap_between(one: BoundingBox, other: BoundingBox) -> F64 {
  across = one.x + one.width / 2.0 - other.x - other.width / 2.0
  down = one.y + one.height / 2.0 - other.y - other.height / 2.0
  (across * across + down * down).sqrt()
}

// Most plots have a piece, and most trees bear twelve apples or so.
fn random_ground(seed: Int) -> Text {
  words = "rusty_monk green_vixen honey_bell crowheart hive hive press press long_grass left right"
  var dice = random.new(seed), choices = words.split(' ').list()
  for _ in 0..seed % 3 * 4 { choices.push(choices[dice.below(4)]) }
  pieces = all_plots.map(plot => "{plot.name()}:{choices[dice.below(choices.size)]}")
  pieces.join(",")
}

// Hedges send every apple to one side, where the counts have three digits.
fn lopsided_ground(side: Str, edge: Str) -> Text {
  pieces = all_plots.map(plot => {
    is_edge = plot.column == if side == "left" { 0 } else { 10 }
    word = if is_edge and plot.row >= 4 {
      edge
    } else if plot.row >= 4 {
      side
    } else if plot.row == 1 and plot.column % 2 == 1 {
      "hive"
    } else {
      ["green_vixen", "honey_bell", "rusty_monk", "crowheart"][(plot.column + plot.row) % 4]
    }

    "{plot.name()}:{word}"
  })

  pieces.join(",")
}

test "on any orchard and at any width, each number is whole, and nearest to its own plot" {
  set_time_limit(1200s)
  lopsided = ["left", "right"].flat_map(
    side => ["press", "long_grass", "crowheart"].map(edge => lopsided_ground(side, edge))
  )
  tab = open_mill()
  var longest = 0
  for width in [1280, 641, 640, 390, 320] {
    tab.resize(width, 800)
    for ground in List.filled_by(18, seed => random_ground(seed)) + lopsided + [crowded_ground()] {
      store_hills(tab, [stored_hill("a", Draft { ..mill_draft(), ground })])
      expect (width, hidden_texts(tab), ground) == (width, [], ground)

      orchard = planted(ground)
      harvest = gather(orchard)
      heaps = heaps_of(harvest.tumbles)
      trees = all_plots.filter(plot => orchard.get(plot) is some(:tree(_)))
      expect nearest_plots(tab, ".crop-tag") == Set.of(trees)
      expect nearest_plots(tab, ".press-tag") == Set.of(harvest.pressed.keys())
      expect nearest_plots(tab, ".grass-tag") == Set.of(heaps.keys())
      longest = max(longest, heaps.values().max() else 0)
    }
  }

  expect longest >= 100
}

// A line of text is at least as high as its type, and widths are rounded too coarsely to compare.
test "on a phone, a count is drawn at 1.7 times its size on the wide hill" {
  tab = open_tab("/?hill=home_farm&plan=I3:dawn_blush,J1:rusty_monk,I2:hive,J2:press")
  tab.resize(each(320, 390, 640), 800)
  unit = tab.bounding_box(css(".scene")).width / 1000.0
  for (id, size) in [("crop-J1", 13.0), ("pressed-J2", 12.0), ("lost-J7", 12.0)] {
    plot = Plot.from_name(id.cut('-').1 else "") else panic("there's no such plot")
    drawn = tab.bounding_box(css("#{id} .count")).height / unit
    expect drawn >= 1.7 * size * scale_at(plot)
  }
}

test "on a phone, the plots' letters and numbers are large enough to read, and aren't cut off" {
  tab = open_tab("/")
  tab.resize(390, 800)
  (stage, note) = (tab.bounding_box(css(".stage")), tab.bounding_box(css(".field-note strong")))
  markers = tab.bounding_boxes(css(".marker"))
  expect markers.size == 18
  for marker in markers {
    expect marker.height >= 13.0 and marker.x >= stage.x and marker.y + marker.height <= note.y
  }
}

test "the tags lie over all else, even the bees and the outline of a plot, and take no click" {
  tab = open_tab("/")
  tab.resize(390, 800)
  expect tab.count(css(".bee")) > 0 and tab.count(css(".scene > .tags:last-child")) == 1
  tab.click("Dig up")
  (tag, plot) = (tab.bounding_box(css("#pressed-C6")), tab.bounding_box(css("#plot-C6")))
  tab.point_at(css("#plot-C6"), plot.width / 2.0, tag.y + tag.height / 2.0 - plot.y)
  tab.pointer_down()
  tab.pointer_up()
  expect piece_on(tab, "C6") == "Open grass"
}

test "a heap of apples lies under the rows' numbers" {
  tab = open_tab("/")
  click_plot(tab, "F5")
  tab.click("Fall")
  expect tab.count(css(".loose-apple ~ .marker")) == 18
}
