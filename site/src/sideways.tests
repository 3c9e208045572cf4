// The page on a phone that's held sideways.
import test_tabs { BoundingBox, BrowserTab, css, open_tab, wait }
import ./helpers { FakeSpeaker, open_jam }
import ./speaker { Speaker }

with test_tabs, Speaker = FakeSpeaker {}

fn is_within(box: BoundingBox, width: Int, height: Int) -> Bool {
  0.0 <= box.x
    and box.x + box.width <= F64(width)
    and 0.0 <= box.y
    and box.y + box.height <= F64(height)
}

fn expect_whole_circle(tab: BrowserTab, width: Int, height: Int) {
  boxes = tab.bounding_boxes(css(".seat, .arrow"))
  expect boxes.size == 12
  for box in boxes { expect is_within(box, width, height) }
  expect not tab.overflows_horizontally(css("html"))
}

test "the whole circle is in view, and Habanera can be won by tapping" {
  set_time_limit(120s)
  (width, height) = each((844, 390), (667, 375))
  tab = open_tab("/?groove=habanera")
  tab.resize(width, height)
  for name in ["Cleo", "Bo", "Ada"] {
    expect_whole_circle(tab, width, height)
    tab.tap("Pass from {name}")
  }

  wait(3s)
  expect tab.has_text(css(".verdict"), "That's the groove!")
  tab.visit("/?groove=samba")
  tab.tap("Jam")
  expect_whole_circle(tab, width, height)
}

// Sizes from the smallest phone to the largest, with and without the browser's bars, and on each
// side of the widths at which the layout changes.
const widths = [568, 640, 667, 740, 844, 896, 897, 956]
const heights = [280, 320, 375, 440]

fn expect_usable(tab: BrowserTab, width: Int, height: Int) {
  expect_whole_circle(tab, width, height)

  // The circle isn't made to fit by shrinking it. It takes most of the height, or of half the
  // width.
  stage = tab.bounding_box(css(".stage"))
  expect stage.height >= 0.9 * F64(height) or stage.width >= 0.45 * F64(width)

  for box in tab.bounding_boxes(css("main > :not(.stage) :is(button, a, select, input)")) {
    expect 0.0 <= box.x and box.x + box.width <= F64(width) and not box.overlaps(stage)
  }
}

test "every phone shows the whole circle beside the controls, however far they're scrolled" {
  set_time_limit(180s)
  tab = open_tab(
    each("/?groove=samba", "/?puzzle=xo-oo-oo-oo-oo-oo_xo-xo-ox-oo-oo-oo_100", "/?puzzle=broken")
  )
  if each(false, true) { tab.click("Jam") }
  for width in widths {
    for height in heights {
      tab.resize(width, height)
      for distance in [-2000.0, 2000.0] {
        tab.scroll_by(css(".stage"), 0.0, distance)
        expect_usable(tab, width, height)
      }
    }
  }
}

// How much of a seat's width its name takes.
fn name_share(tab: BrowserTab) -> F64 {
  tab.bounding_box(css(".seat.ada > svg > text")).width / tab.bounding_box(css(".seat.ada")).width
}

test "each layout begins and ends where app.css says" {
  set_time_limit(120s)
  tab = open_jam()
  tab.resize(1280, 800)
  usual_share = name_share(tab)

  // The answers are whether the circle is beside the controls, whether its names are enlarged, and
  // whether the jam's names are above their rows.
  windows = [
    (512, 513, (false, true, true)),
    (512, 512, (false, true, true)),
    (513, 513, (false, false, false)),
    (513, 512, (true, true, true)),
    (896, 513, (false, false, false)),
    (896, 512, (true, true, true)),
    (897, 513, (true, false, false)),
    (897, 512, (true, true, false)),
  ]
  for (width, height, expected) in windows {
    tab.resize(width, height)
    stage = tab.bounding_box(css(".stage"))
    is_beside = tab.bounding_box(css(".panel")).x >= stage.x + stage.width
    is_above = tab.bounding_box("Lock Ada").x == tab.bounding_box(css(".beats.ada")).x
    expect (is_beside, name_share(tab) > 1.15 * usual_share, is_above) == expected
  }
}
