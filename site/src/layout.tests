import test_tabs { css, open_tab }
import ./helpers { click_plot, full_farm }

with test_tabs

test "no tag in row 7 touches a letter or a number, at any width" {
  set_time_limit(120s)
  tab = open_tab("/")

  // These drop apples all along row 7, in its high columns and its low ones.
  trees = "A7:dawn_blush,B5:rusty_monk,C5:dawn_blush,D5:rusty_monk,E5:dawn_blush,F5:rusty_monk,"
    + "G5:green_vixen,H5:honey_bell,I7:crowheart,J5:green_vixen,K6:honey_bell,"
    + "B4:hive,C6:hive,E4:hive,H4:hive,J6:hive"
  for presses in ["D7:press,E7:press,F7:press,K7:press", "D7:press,G7:press,H7:press,J7:press"] {
    tab.store(:local, "plans", `{"hills":{"home_farm":"` + "{trees},{presses}" + `"}}`)
    expect tab.count(css(".press-tag")) == 4 and tab.count(css(".grass-tag")) >= 4
    for width in [1280, 700, 640, 390] {
      tab.resize(width, 800)
      markers = tab.bounding_boxes(css(".marker"))
      for tag in tab.bounding_boxes(css(".press-tag, .grass-tag, .crop-tag")) {
        expect not markers.any(marker => marker.overlaps(tag))
      }
    }
  }
}

test "on a phone, the plots' letters and numbers are large enough to read, and aren't cut off" {
  tab = open_tab("/")
  tab.resize(390, 800)
  (stage, note) = (tab.bounding_box(css(".stage")), tab.bounding_box(css(".field-note strong")))
  markers = tab.bounding_boxes(css(".marker"))
  expect markers.size == 18
  for marker in markers {
    expect marker.height >= 13.0 and marker.x >= stage.x and marker.y + marker.height <= note.y
  }
}

test "on a phone, the hill's name and orders come first, and then the hill and its shed" {
  tab = open_tab("/?hill=lonely_tree&plan=H2:rusty_monk,F4:press")
  tab.resize(390, 800)
  parts = [".hill-picker", ".order", ".scene", ".shed", ".tree-book"]
  tops = parts.map(part => tab.bounding_box(css(part)).y)
  expect every i in 1..tops.size { tops[i - 1] < tops[i] }

  // The orders have more to say now, and nothing has moved.
  click_plot(tab, "G2")
  expect tab.has_text(css(".outlook"), "blue ribbon")
  expect parts.map(part => tab.bounding_box(css(part)).y) == tops
}

test "on a phone, the tree book has all thirty trees in the page's own scroll" {
  tab = open_tab("/?hill=home_farm&plan={full_farm()}")
  tab.resize(390, 800)
  (book, plots) =
    (tab.bounding_box(css(".tree-book")), tab.bounding_boxes(css(".tree-book .card-top")))
  expect plots.size == 30 and plots.all(plot => plot.y + plot.height < book.y + book.height)
}
