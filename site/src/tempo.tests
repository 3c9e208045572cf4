// The jam's tempo slider, and the figure beside it.
import random
import test_tabs { BrowserTab, css }
import ./helpers { FakeSpeaker, backbeat, listen, open_jam, rings, store_jam }
import ./speaker { Speaker }

with test_tabs, Speaker = FakeSpeaker {}

// How far along the slider a tempo is, in pixels. The thumb's middle stops short of each end.
fn place_of(tab: BrowserTab, tempo: Int) -> F64 {
  half_thumb = 8.0
  half_thumb + (tab.bounding_box("Tempo").width - 2.0 * half_thumb) * F64(tempo - 60) / 100.0
}

fn expect_tempo(tab: BrowserTab, tempo: Int) {
  expect tab.value("Tempo") == "{tempo}"
  expect tab.texts(css(".tempo")) == ["{tempo} beats a minute"]
}

test "the figure follows the slider as it's dragged, and the tempo is kept when it's let go" {
  set_time_limit(120s)
  tab = open_jam()
  tab.point_at("Tempo", place_of(tab, 112), 8.0)
  tab.pointer_down()
  for tempo in [121, 158] {
    tab.point_at("Tempo", place_of(tab, tempo), 8.0)
    expect_tempo(tab, tempo)
  }

  tab.pointer_up()
  tab.reload()
  tab.click("Jam")
  expect_tempo(tab, 158)
}

test "the music keeps its tempo until the slider is let go, and Undo gains no step" {
  set_time_limit(120s)
  tab = open_jam()
  tab.set_frame_rate(4)
  tab.click("Play")
  tab.point_at("Tempo", place_of(tab, 112), 8.0)
  tab.pointer_down()
  tab.point_at("Tempo", place_of(tab, 158), 8.0)
  listen(3s)
  expect_tempo(tab, 158)
  for bar in 0..2 { expect Speaker.heard(bar, tempo: 112) == backbeat }

  Speaker.strikes.clear()
  tab.pointer_up()
  listen(2s)
  for bar in 0..2 { expect Speaker.heard(bar, tempo: 158) == backbeat }
  expect tab.is_disabled("Undo")
}

// A drag that ends where it began makes no change, and a touch that's interrupted is never let go.
type Move = mouse | there_and_back | finger | interrupted | key | other_tab

fn Move.make(self, tab: BrowserTab, from: Int, to: Int) {
  match self {
    :mouse | :there_and_back => {
      tab.point_at("Tempo", place_of(tab, from), 8.0)
      tab.pointer_down()
      for tempo in [to, if self == :mouse { to } else { from }] {
        tab.point_at("Tempo", place_of(tab, tempo), 8.0)
        expect_tempo(tab, tempo)
      }

      tab.pointer_up()
    }
    :finger | :interrupted => {
      tab.finger_down("Tempo", place_of(tab, from), 8.0)
      tab.finger_move("Tempo", place_of(tab, to), 8.0)
      expect_tempo(tab, to)
      if self == :finger { tab.finger_up() } else { tab.cancel_touch() }
    }
    :key => tab.press_in("Tempo", if to < from { "left" } else { "right" })
    :other_tab => store_jam(tab, "x-x-x-x-x-x", tempo: to)
  }
}

test "however the slider is moved, the figure is its value, and so is the tempo that's kept" {
  set_time_limit(120s)
  tab = open_jam()
  first = each(Move.all)
  var rng = random.new(Int(first)), tempo = 112
  for second in Move.all {
    for move in [first, second] {
      // It's far enough for a finger's move to count as a drag.
      move.make(tab, tempo, 60 + (tempo - 60 + 20 + rng.below(60)) % 101)
      tempo = tab.value("Tempo").to_int() else panic("a tempo is a number")
      expect_tempo(tab, tempo)
    }

    for _ in 0..2 { tab.click("Jam") }
    expect_tempo(tab, tempo)
  }
}

test "Undo leaves the tempo alone" {
  tab = open_jam()
  tab.click("Dev, step 2")
  tab.type("Tempo", "77")
  tab.click("Undo")
  expect rings(tab) == backbeat
  expect_tempo(tab, 77)
}
