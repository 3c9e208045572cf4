// Whatever the player does to a jam, and wherever they go next, they come back to what they left.
import random
import test_tabs { BrowserTab, css, open_tab, wait }
import ./helpers { FakeSpeaker, arrows, go_to_jam, locked, ring, rings, usual_arrows }
import ./speaker { Speaker }

with test_tabs, Speaker = FakeSpeaker {}

type Edit = square | pass | meter | tempo | habit | lock | clear | undo
type Errand = puzzle | level | link | scramble | reload | other_tab

// This is in another meter and tempo than the first level, and has other habits.
const friends_link = "/?puzzle=xo-oo-oo-oo-oo-oo_xo-xo-ox-oo-oo-oo_100_9-0-5-5-5-5"

fn make(tab: BrowserTab, change: Edit) {
  match change {
    :square => tab.click("Dev, step 2")
    :pass => tab.click("Pass from Cleo")
    :meter => tab.click("12 steps")
    :tempo => tab.type("Tempo", "77")
    :habit => tab.type("Dev's habit", "6")
    :lock => tab.click("Lock Finn")
    :clear => if tab.is_enabled("Clear") { tab.click("Clear") }
    :undo => for label in ["Esi, step 1", "Undo"] { tab.click(label) }
  }

  wait(1s)
}

fn go_on(tab: BrowserTab, errand: Errand) {
  match errand {
    :puzzle => for label in ["Jam", "Pass from Dev", "Undo"] { tab.click(label) }
    :level => {
      tab.click("Grooves")
      tab.click(css("a", showing: "Round"))
    }
    :link => tab.visit(friends_link)
    :scramble => tab.click("Easy")
    :reload => tab.reload()
    :other_tab => {
      other = open_tab(friends_link)
      other.click("Jam")
      expect jam_in(other) == jam_in(tab)
      other.close()
    }
  }

  wait(100ms)
  if tab.attribute("Jam", "aria-pressed") == "false" { tab.click("Jam") }
}

// Each seat's description is far quicker to read than its dots.
fn jam_in(tab: BrowserTab) -> (List<Text>, Int, Text) {
  (tab.texts(css(".seat .sr-only")), tab.count(css(".seat.ada .dot")), tab.value("Tempo"))
}

fn check_kept(tab: BrowserTab, change: Edit, errand: Errand) {
  make(tab, change)
  left = jam_in(tab)
  go_on(tab, errand)
  expect left.0.size == 6 and jam_in(tab) == left
}

test "no errand changes a jam, however it was made" {
  set_time_limit(120s)
  tab = open_tab("/")
  tab.set_frame_rate(1)
  tab.click("Jam")

  // It begins with every pair, and goes on with drawn ones.
  (change, errand) = (each(Edit.all), each(Errand.all))
  check_kept(tab, change, errand)
  var rng = random.stream(Int(change), Int(errand))
  for _ in 0..2 {
    check_kept(tab, Edit.all[rng.below(Edit.all.size)], Errand.all[rng.below(Errand.all.size)])
  }
}

test "two tabs write one jam, and neither's Undo erases the other's work" {
  (tab, other) = (open_tab("/"), open_tab("/"))
  for label in ["Jam", "16 steps", "Pass from Dev"] { tab.click(label) }
  for label in ["Jam", "8 steps", "Bo, step 1"] { other.click(label) }
  wait(100ms)
  expect ring(tab, :bo) == "x.x...x." and ring(tab, :esi) == "x..x...."
  tab.press("u")
  tab.click("Bo, step 2")
  wait(100ms)
  expect ring(other, :bo) == "xxx...x." and other.is_disabled("Undo")
}

test "a jam that hasn't been changed follows the level, and so does one that can't be read" {
  tab = open_tab("/")
  for label in ["Jam", "8 steps"] { tab.click(label) }
  if each(false, true) {
    tab.store(
      :local,
      "jam",
      each("[nonsense", `{"groove":"x-x"}`, `{"groove":"x-x-x-x-x-x","tempo":0}`),
    )
  }

  go_on(tab, :link)
  expect rings(tab) == "x.-x.-.x-..-..-.." and tab.value("Tempo") == "100"
  expect arrows(tab) == "+9 +0 +5 +5 +5 +5"
}

test "a jam that was saved without habits keeps its groove and tempo, and has the usual ones" {
  tab = open_tab(friends_link)
  tab.store(:local, "jam", `{"groove":"x..-...-.x.-...-...-..x","tempo":77}`)
  tab.reload()
  tab.click("Jam")
  expect rings(tab) == "x..-...-.x.-...-...-..x" and tab.value("Tempo") == "77"
  expect arrows(tab) == usual_arrows
}

test "the habits that a jam started with are kept by its first change" {
  tab = open_tab(friends_link)
  tab.click("Jam")
  make(tab, each(Edit.square, :meter, :tempo, :lock, :clear))
  go_on(tab, :level)
  expect arrows(tab) == "+9 +0 +5 +5 +5 +5"
}

test "two tabs set habits together, and a pass in the air flies on" {
  (tab, other) = (open_tab("/"), open_tab("/"))
  for it in [tab, other] { it.click("Jam") }
  tab.click("Pass from Dev")
  wait(100ms)
  other.type("Esi's habit", "7")
  wait(100ms)
  expect tab.count(css(".flight")) == 1
    and ring(tab, :esi) == "...x...."
    and tab.is_disabled("Undo")
  tab.type("Ada's habit", "0")
  wait(1s)
  for it in [tab, other] {
    expect arrows(it) == "+0 +2 +1 +3 +7 +4" and ring(it, :esi) == ".x.x...."
    expect it.value("Ada's habit") == "0" and it.value("Esi's habit") == "7"
  }
}

test "a jam can be written and undone when the browser won't save it" {
  tab = open_tab("/")
  tab.set_storage_full(true)
  for label in ["Jam", "Bo, step 1", "Bo, step 2", "Bo, step 4", "Undo"] { tab.click(label) }
  go_on(tab, :level)
  expect ring(tab, :bo) == "xxx...x."
}

const four_steps = "x...-.x..-..x.-...x-xx..-...."

const saved_in_full =
  `{"groove":"x...-.x..-..x.-...x-xx..-....","tempo":77,"habits":"0-1-2-3-4-15","locks":"bo-finn"}`

fn open_with_saved(saved: Str, level: Str) -> BrowserTab {
  tab = open_tab("/")
  tab.store(:local, "jam", saved)
  tab.reload()
  go_to_jam(tab, level)
  tab
}

test "a saved jam opens whole, and is saved again with the same four fields" {
  tab = open_with_saved(saved_in_full, "samba")
  expect rings(tab) == four_steps and tab.value("Tempo") == "77"
  expect arrows(tab) == "+0 +1 +2 +3 +4 +15" and locked(tab) == "Bo Finn"
  expect tab.is_disabled("Undo")
  tab.click("Ada, step 2")
  expect tab.stored(:local, "jam")
    == `{"groove":"xx..-.x..-..x.-...x-xx..-....","tempo":77,"habits":"0-1-2-3-4-15","locks":"bo-finn"}`
}

test "saved habits that can't be read give the usual ones, and the rest is kept" {
  tab = open_with_saved(saved_in_full.replace("0-1-2-3-4-15", "0-1-2"), "one-drop")
  expect rings(tab) == four_steps and tab.value("Tempo") == "77"
  expect arrows(tab) == usual_arrows and locked(tab) == "Bo Finn"
}

test "a saved groove that can't be read gives the level's jam, and nothing is kept" {
  tab = open_with_saved(saved_in_full.replace(four_steps, "x-x"), "one-drop")
  expect rings(tab) == "....x...-....x...-x.xxx.xx-...x...x-..x...x.-x......."
  expect tab.value("Tempo") == "140" and arrows(tab) == "+4 +0 +2 +1 +3 +6" and locked(tab) == ""
}
