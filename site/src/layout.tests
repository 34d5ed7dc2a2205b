import test_tabs { BrowserTab, becomes_true, css, open_tab }
import ./helpers/clicks { click_plot, finish_year, win_mill }
import ./helpers/openings { open_with }
import ./helpers/samples { full_farm }
import ./helpers/stored { mill_named }

with test_tabs

test "on a phone, the hill's name and orders come first, and then the hill and its shed" {
  tab = open_tab("/?hill=lonely_tree&plan=H2:rusty_monk,F4:press")
  tab.resize(390, 800)
  parts = [".hill-picker", ".order", ".scene", ".shed", ".tree-book"]
  tops = parts.map(part => tab.bounding_box(css(part)).y)
  expect every i in 1..tops.size { tops[i - 1] < tops[i] }

  // The orders have more to say now, and nothing has moved.
  click_plot(tab, "G2")
  expect tab.has_text(css(".outlook"), "blue ribbon")
  expect parts.map(part => tab.bounding_box(css(part)).y) == tops
}

test "on a phone, the tree book has all thirty trees in the page's own scroll" {
  tab = open_tab("/?hill=home_farm&plan={full_farm()}")
  tab.resize(390, 800)
  (book, plots) =
    (tab.bounding_box(css(".tree-book")), tab.bounding_boxes(css(".tree-book .card-top")))
  expect plots.size == 30 and plots.all(plot => plot.y + plot.height < book.y + book.height)
}

// One bottle has apples from 25 trees or more, and the other from just a few.
fn long_and_short() -> Text {
  full_farm().replace("A7:press", "A7:right").replace("A4:right", "A4:press")
}

test "a long label says that it scrolls, and leaves a short one's list in sight" {
  set_time_limit(120s)
  tab = open_tab("/?hill=home_farm&plan={long_and_short()}")
  finish_year(tab)
  expect tab.count(css(".from-F7 .trees small")) >= 25
  for dialog in ["Pressing day", "The cellar"] {
    expect becomes_true(1s, () => tab.is_visible("Scroll for more"))
    expect bottom_of(tab, ".from-A4 .lots") <= tab.bounding_box(css(".dialog-foot")).y
    tab.scroll_by(css(".from-A4 h3"), 0.0, 2000.0)
    expect becomes_true(1s, () => not tab.is_visible("Scroll for more"))
    expect bottom_of(tab, ".from-F7 .label") <= tab.bounding_box(css(".dialog-foot")).y
    tab.press("escape")
    if dialog == "Pressing day" { tab.click("Cellar") }
  }
}

fn bottom_of(tab: BrowserTab, selector: Str) -> F64 {
  box = tab.bounding_box(css(selector))
  box.y + box.height
}

test "bottles that fit don't ask to be scrolled, until the window is too small for them" {
  tab = open_tab("/")
  tab.resize(1280, 900)
  finish_year(tab)
  expect not becomes_true(1s, () => tab.is_visible("Scroll for more"))
  tab.resize(390, 800)
  expect becomes_true(1s, () => tab.is_visible("Scroll for more"))
  expect bottom_of(tab, ".choices") <= 800.0
}

test "on a phone, pressing day has room for the next hill's name, however long" {
  set_time_limit(120s)
  tab = open_with([mill_named("a", "Mill Bank"), mill_named("b", "W".repeat(40))])
  win_mill(tab)
  tab.resize(390, 800)
  finish_year(tab)
  button = tab.bounding_box("On to {"W".repeat(40)}")
  expect button.x >= 0.0 and button.x + button.width <= 390.0
}
