// The jam's squares and buttons. Its habits, locks, meters, tempo and scrambles have files of their
// own.
import random
import test_tabs { css, open_tab, wait }
import ./habits { usual_habits }
import ./helpers { FakeSpeaker, backbeat, circle_of, open_jam, ring, rings }
import ./passing
import ./speaker { Speaker }

with test_tabs, Speaker = FakeSpeaker {}

test "squares and passes both change the jam, and Undo takes each back" {
  tab = open_jam()
  expect rings(tab) == backbeat
  tab.click("Dev, step 2")
  tab.click("Pass from Dev")
  wait(1s)
  expect ring(tab, :dev) == ".x.....x" and ring(tab, :esi) == ".x......"
  expect tab.name_of(css(".squares .esi [aria-pressed=true]")) == "Esi, step 2"
  tab.click("Clear")
  expect not rings(tab).has('x')
  for _ in 0..3 { tab.click("Undo") }
  expect rings(tab) == backbeat and tab.is_disabled("Undo")
}

test "an empty square that's pressed is filled, even if a pass was about to fill it" {
  tab = open_jam()
  tab.click("Pass from Dev")
  expect tab.attribute("Esi, step 2", "aria-pressed") == "false"
  tab.click("Esi, step 2")
  wait(1s)
  expect ring(tab, :esi) == ".x.x...."
}

test "a press turns a square over and leaves the others to the pass, whenever it comes" {
  set_time_limit(120s)
  tab = open_jam()
  tab.set_frame_rate(1)
  var rng = random.new(each(0..3)), groove = circle_of(backbeat)
  for _ in 0..20 {
    giver = Drummer.all[rng.below(6)]
    tab.click("Pass from {giver.label}")
    groove = passing.after_pass(groove, usual_habits, giver)
    wait(300ms * rng.below(4))

    (drummer, step) = (giver.ahead(1 + rng.below(2)), rng.below(8))
    square = "{drummer.label}, step {step + 1}"
    was_hit = tab.attribute(square, "aria-pressed") == "true"
    tab.click(square)
    expect tab.attribute(square, "aria-pressed") == "{not was_hit}"
    if groove.part(drummer).has_hit(step) == was_hit {
      groove = groove.with_part(drummer, groove.part(drummer).toggled(step))
    }
  }

  wait(5s)
  expect rings(tab) == groove.notation()
}

test "the jam is heard at the chosen tempo and meter, even if they change during a pass" {
  tab = open_jam()
  tab.click("Pass from Finn")
  tab.click("16 steps")
  tab.type("Tempo", "160")
  wait(1s)
  expect ring(tab, :ada) == "x.x.....x......."
  expect Speaker.heard(0, tempo: 160, steps: 16) == rings(tab)
}

test "a change of meter alone keeps the length of the bar" {
  tab = open_jam()
  tab.click("Play")
  tab.click("12 steps")
  expect Speaker.heard(0, steps: 12).starts_with("x.....x.....-")
}

test "the puzzle and the jam each wait while the other is played" {
  tab = open_tab("/")
  tab.click("Pass from Dev")
  tab.click("Jam")
  tab.click("Pass from Ada")
  tab.click("Jam")
  expect tab.texts(css(".tally dd")) == ["1", "1", "4 of 6"]
  tab.click("Jam")
  expect ring(tab, :bo) == "........" and ring(tab, :cleo) == "xxx.xxx."
  tab.click("Grooves")
  tab.click(css("a", showing: "Backbeat"))
  expect tab.texts(css(".brief h2")) == ["Backbeat"]
}

test "a jam is still there after a reload" {
  tab = open_jam()
  tab.click("Dev, step 2")
  tab.reload()
  tab.click("Jam")
  expect ring(tab, :dev) == ".x.....x"
}

test "a tempo is kept, though no square has been pressed" {
  tab = open_jam()
  tab.type("Tempo", "77")
  tab.click("Jam")
  tab.click("Jam")
  expect tab.value("Tempo") == "77"
}

test "a kept jam can be started again from the open level's target, and Undo brings it back" {
  tab = open_jam()
  tab.click("Dev, step 2")
  tab.visit("/?groove=round")
  tab.click("Jam")
  tab.click("Start from Round")
  expect ring(tab, :ada) == "xx....xx...." and tab.value("Tempo") == "112"
  tab.click("Undo")
  expect ring(tab, :dev) == ".x.....x"
}
