// The page on a phone that's held sideways.
import test_tabs { BoundingBox, BrowserTab, css, open_tab, wait }
import ./helpers { FakeSpeaker }
import ./speaker { Speaker }

with test_tabs, Speaker = FakeSpeaker {}

fn is_within(box: BoundingBox, width: Int, height: Int) -> Bool {
  0.0 <= box.x
    and box.x + box.width <= F64(width)
    and 0.0 <= box.y
    and box.y + box.height <= F64(height)
}

fn expect_whole_circle(tab: BrowserTab, width: Int, height: Int) {
  boxes = tab.bounding_boxes(css(".seat, .arrow"))
  expect boxes.size == 12
  for box in boxes { expect is_within(box, width, height) }
  expect not tab.overflows_horizontally(css("html"))
}

test "the whole circle is in view, and Habanera can be won by tapping" {
  set_time_limit(120s)
  (width, height) = each((844, 390), (667, 375))
  tab = open_tab("/?groove=habanera")
  tab.resize(width, height)
  for name in ["Cleo", "Bo", "Ada"] {
    expect_whole_circle(tab, width, height)
    tab.tap("Pass from {name}")
  }

  wait(3s)
  expect tab.has_text(css(".verdict"), "That's the groove!")
  tab.visit("/?groove=samba")
  tab.tap("Jam")
  expect_whole_circle(tab, width, height)
}
