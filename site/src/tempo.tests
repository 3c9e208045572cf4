// The jam's tempo slider, and the figure beside it.
import test_tabs { BrowserTab, css, open_tab }
import ./helpers { FakeSpeaker }
import ./speaker { Speaker }

with test_tabs, Speaker = FakeSpeaker {}

fn open_jam() -> BrowserTab {
  tab = open_tab("/")
  tab.click("Jam")
  tab
}

// How far along the slider a tempo is, in pixels. The thumb's middle stops short of each end.
fn place_of(tab: BrowserTab, tempo: Int) -> F64 {
  half_thumb = 8.0
  half_thumb + (tab.bounding_box("Tempo").width - 2.0 * half_thumb) * F64(tempo - 60) / 100.0
}

fn expect_tempo(tab: BrowserTab, tempo: Int) {
  expect tab.value("Tempo") == "{tempo}"
  expect tab.texts(css(".tempo")) == ["{tempo} beats a minute"]
}

test "the figure follows the slider as it's dragged, and the tempo is kept when it's let go" {
  set_time_limit(120s)
  tab = open_jam()
  tab.point_at("Tempo", place_of(tab, 112), 8.0)
  tab.pointer_down()
  for tempo in [121, 158] {
    tab.point_at("Tempo", place_of(tab, tempo), 8.0)
    expect_tempo(tab, tempo)
  }

  tab.pointer_up()
  tab.reload()
  tab.click("Jam")
  expect_tempo(tab, 158)
}
