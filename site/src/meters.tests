// Changes of meter in the jam, as a player meets them.
import test_tabs { BrowserTab, open_tab }
import ./helpers { FakeSpeaker, arrows, ring, rings }
import ./speaker { Speaker }

with test_tabs, Speaker = FakeSpeaker {}

fn open_jam(level: Str) -> BrowserTab {
  tab = open_tab("/?groove={level}")
  tab.click("Jam")
  tab
}

test "each meter is made from the first groove, and Undo goes back through them" {
  tab = open_jam("bembe")
  bembe = rings(tab)
  in_eight = "x.x.x.x.-..x...x.-xxxxxxxx-...x...x-xx.x.xx.-xx.x.xxx"
  in_sixteen = "x...x...x...x...-....x.......x...-x..xx..xx..xx..x-"
    + ".....x.x.....x.x-x..x...x.x..x...-x..x.x.x.x..x..x"

  for (label, groove) in [("8 steps", in_eight), ("16 steps", in_sixteen), ("12 steps", bembe)] {
    tab.click(label)
    expect rings(tab) == groove
  }

  for groove in [in_sixteen, in_eight, bembe] {
    tab.click("Undo")
    expect rings(tab) == groove
  }

  expect ring(tab, :finn) == "x.x.xx.x.x.x" and tab.is_disabled("Undo")
}

test "a square makes the groove a new one, unless it's undone, and a habit or the tempo doesn't" {
  tab = open_jam("bembe")
  bembe = rings(tab)
  for label in ["8 steps", "Ada, step 2", "12 steps"] { tab.click(label) }
  expect ring(tab, :ada) == "x.xx..x..x.." and ring(tab, :dev) == ".....x.....x"
  expect ring(tab, :finn) == "x.x..x..xx.x"

  for _ in 0..2 { tab.click("Undo") }
  expect ring(tab, :ada) == "x.x.x.x."
  tab.type("Bo's habit", "5")
  tab.type("Tempo", "77")
  tab.click("12 steps")
  expect rings(tab) == bembe and arrows(tab) == "+1 +5 +1 +3 +2 +4"
}
