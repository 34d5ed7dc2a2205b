// Every number on the hill can be read, whatever is planted and however wide the window is.
import test_tabs { BoundingBox, BrowserTab, css, open_tab }

with test_tabs

const tags = ".crop-tag, .press-tag, .grass-tag"

fn surrounds(outer: BoundingBox, inner: BoundingBox) -> Bool {
  outer.x <= inner.x
    and outer.y <= inner.y
    and inner.x + inner.width <= outer.x + outer.width
    and inner.y + inner.height <= outer.y + outer.height
}

// Says which texts are cut off, or lie under anything but their own tag.
fn hidden_texts(tab: BrowserTab) -> List<Text> {
  (stage, boxes) = (tab.bounding_box(css(".stage")), tab.bounding_boxes(css(tags)))
  var hidden = List<Text>()
  for (selector, own_tags) in [(":is({tags}) text", 1), (".marker", 0)] {
    texts = tab.texts(css(selector))
    for i, box in tab.bounding_boxes(css(selector)) {
      if not surrounds(stage, box) or boxes.count(tag => tag.overlaps(box)) != own_tags {
        hidden.push(texts[i])
      }
    }
  }

  hidden
}

test "tags that are side by side leave each other's numbers whole" {
  set_time_limit(120s)
  (plan, expected) = each(
    (
      "I3:dawn_blush,J1:rusty_monk,I2:hive,J2:press",
      "crop-I3 8, crop-J1 8, pressed-J2 Bitter 8, lost-H7 4 lost, lost-J7 4 lost",
    ),
    (
      "J5:rusty_monk,K4:dawn_blush,K3:green_vixen,J4:hive",
      "crop-J5 12, crop-K3 8, crop-K4 8, lost-K4 4 lost, lost-K5 10 lost, lost-H7 1 lost, "
        + "lost-J7 13 lost",
    ),
  )
  tab = open_tab("/?hill=home_farm&plan={plan}")
  for width in [1280, 390, 320] {
    tab.resize(width, 800)
    entries = expected.split(',').list().map(entry => entry.trim().cut(' '))
    expect tab.count(css(tags)) == entries.size
    for (id, text) in entries { expect tab.texts(css("#{id}")) is [shown] and shown == text }
    expect (width, hidden_texts(tab)) == (width, [])
  }
}
