// The jam's habits, as a player meets them. Typing in their lists is in spelling.tests.
import test_tabs { css, wait }
import ./helpers { FakeSpeaker, arrows, backbeat, open_jam, ring, rings, usual_arrows, write_jam }
import ./speaker { Speaker }

with test_tabs, Speaker = FakeSpeaker {}

test "a pass uses the jam's habits, and a long one is shown as it was set" {
  tab = write_jam([1, 0, 11, 3, 2, 4], ["x..x....", "x..x....", "x......."])
  tab.click("Pass from Ada")
  wait(2s)
  expect ring(tab, :bo) == "........" and ring(tab, :cleo) == "x..x..x."
  expect arrows(tab) == "+1 +0 +11 +3 +2 +4"
}

test "a lap can silence all six, and one Undo brings them back" {
  tab = write_jam([0, 0, 0, 0, 0, 8], ["x..x...."; 6])
  unison = rings(tab)
  tab.click("Pass from Ada")
  for asleep in 1..=6 {
    expect tab.count(css(".flight")) == 1
    wait(810ms)
    expect tab.count(css(".asleep")) == asleep
  }

  expect tab.count(css(".flight")) == 0
  tab.click("Undo")
  expect rings(tab) == unison
}

test "a pass in the air keeps the habit that it set off with, and Undo goes back in order" {
  tab = write_jam([1, 2, 1, 3, 2, 4], ["x..x...."])
  tab.click("Pass from Ada")
  wait(300ms)
  tab.type("Bo's habit", "3")
  expect tab.count(css(".flight")) == 1 and ring(tab, :bo) == "........"
  wait(1s)
  expect ring(tab, :bo) == "..x..x.." and arrows(tab) == "+1 +3 +1 +3 +2 +4"
  tab.click("Undo")
  expect ring(tab, :bo) == "..x..x.." and arrows(tab) == usual_arrows
  expect tab.value("Bo's habit") == "2"
  tab.click("Undo")
  expect ring(tab, :bo) == "........"
}

test "undoing a habit leaves a pass in the air, and undoing the pass stops it" {
  tab = open_jam()
  tab.click("Pass from Dev")
  tab.type("Esi's habit", "5")
  tab.click("Undo")
  expect tab.count(css(".flight")) == 1 and rings(tab) == backbeat
  tab.click("Undo")
  expect tab.count(css(".flight")) == 0
  wait(1s)
  expect rings(tab) == backbeat
}

test "one button restores the usual habits, as one step that changes no dot" {
  tab = write_jam([0, 15, 1, 7, 2, 9], ["x..x...."])
  groove = rings(tab)
  tab.click("Usual habits")
  expect arrows(tab) == usual_arrows and rings(tab) == groove and tab.is_disabled("Usual habits")
  tab.click("Undo")
  expect arrows(tab) == "+0 +15 +1 +7 +2 +9" and rings(tab) == groove
}

test "the keys still pass and undo while a habit has the focus" {
  tab = open_jam()
  tab.type("Esi's habit", "0")
  tab.press_in("Esi's habit", "d")
  wait(1s)
  expect ring(tab, :esi) == "...x...x"
  for _ in 0..2 { tab.press_in("Esi's habit", "u") }
  expect rings(tab) == backbeat and arrows(tab) == usual_arrows
}

test "a habit alone is kept, until the jam is started again from a level" {
  tab = open_jam()
  tab.type("Dev's habit", "6")
  tab.reload()
  tab.visit("/?groove=samba")
  expect arrows(tab) == usual_arrows and tab.count(css("select")) == 0
  tab.click("Jam")
  expect rings(tab) == backbeat and tab.count(css("select")) == 6
  tab.type("Tempo", "77")
  for label in ["16 steps", "Clear"] { tab.click(label) }
  expect arrows(tab) == "+1 +2 +1 +6 +2 +4"
  tab.click("Start from Samba")
  expect ring(tab, :ada) == "x..xx..xx..xx..x" and arrows(tab) == usual_arrows
  tab.click("Undo")
  expect not rings(tab).has('x') and arrows(tab) == "+1 +2 +1 +6 +2 +4"
}
