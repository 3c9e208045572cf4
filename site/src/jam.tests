// Whatever the player does to a jam, and wherever they go next, they come back to what they left.
import random
import test_tabs { BrowserTab, css, open_tab, wait }
import ./helpers { FakeSpeaker, rings }
import ./speaker { Speaker }

with test_tabs, Speaker = FakeSpeaker {}

type Edit = square | pass | meter | tempo | clear | undo
type Errand = puzzle | level | link | scramble | reload | other_tab

// This is in another meter and tempo than the first level.
const friends_link = "/?puzzle=xo-oo-oo-oo-oo-oo_xo-xo-ox-oo-oo-oo_100"

fn make(tab: BrowserTab, change: Edit) {
  match change {
    :square => tab.click("Dev, step 2")
    :pass => tab.click("Pass from Cleo")
    :meter => tab.click("12 steps")
    :tempo => tab.type("Tempo", "77")
    :clear => if tab.is_enabled("Clear") { tab.click("Clear") }
    :undo => for label in ["Esi, step 1", "Undo"] { tab.click(label) }
  }

  wait(1s)
}

fn go_on(tab: BrowserTab, errand: Errand) {
  match errand {
    :puzzle => for label in ["Jam", "Pass from Dev", "Undo"] { tab.click(label) }
    :level => {
      tab.click("Grooves")
      tab.click(css("a", showing: "Round"))
    }
    :link => tab.visit(friends_link)
    :scramble => tab.click("Easy")
    :reload => tab.reload()
    :other_tab => {
      other = open_tab(friends_link)
      other.click("Jam")
      expect jam_in(other) == jam_in(tab)
      other.close()
    }
  }

  wait(100ms)
  if tab.attribute("Jam", "aria-pressed") == "false" { tab.click("Jam") }
}

fn jam_in(tab: BrowserTab) -> Text { "{rings(tab)} at {tab.value("Tempo")}" }

fn check_kept(tab: BrowserTab, change: Edit, errand: Errand) {
  make(tab, change)
  left = jam_in(tab)
  go_on(tab, errand)
  expect jam_in(tab) == left
}

test "no errand changes a jam, however it was made" {
  set_time_limit(120s)
  tab = open_tab("/")
  tab.set_frame_rate(1)
  tab.click("Jam")

  // It begins with every pair, and goes on with drawn ones.
  (change, errand) = (each(Edit.all), each(Errand.all))
  check_kept(tab, change, errand)
  var rng = random.stream(Int(change), Int(errand))
  for _ in 0..2 {
    check_kept(tab, Edit.all[rng.below(Edit.all.size)], Errand.all[rng.below(Errand.all.size)])
  }
}
