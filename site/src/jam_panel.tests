import random
import test_tabs { BrowserTab, css, open_tab, wait }
import ./habits { usual_habits }
import ./helpers { FakeSpeaker, arrows, backbeat, circle_of, open_jam, ring, rings, usual_arrows }
import ./passing
import ./speaker { Speaker }

with test_tabs, Speaker = FakeSpeaker {}

test "squares and passes both change the jam, and Undo takes each back" {
  tab = open_jam()
  expect rings(tab) == backbeat
  tab.click("Dev, step 2")
  tab.click("Pass from Dev")
  wait(1s)
  expect ring(tab, :dev) == ".x.....x" and ring(tab, :esi) == ".x......"
  expect tab.name_of(css(".pads .esi [aria-pressed=true]")) == "Esi, step 2"
  tab.click("Clear")
  expect not rings(tab).has('x')
  for _ in 0..3 { tab.click("Undo") }
  expect rings(tab) == backbeat and tab.is_disabled("Undo")
}

test "an empty square that's pressed is filled, even if a pass was about to fill it" {
  tab = open_jam()
  tab.click("Pass from Dev")
  expect tab.attribute("Esi, step 2", "aria-pressed") == "false"
  tab.click("Esi, step 2")
  wait(1s)
  expect ring(tab, :esi) == ".x.x...."
}

test "a press turns a square over and leaves the others to the pass, whenever it comes" {
  set_time_limit(120s)
  tab = open_jam()
  tab.set_frame_rate(1)
  var rng = random.new(each(0..3)), groove = circle_of(backbeat)
  for _ in 0..20 {
    giver = Drummer.all[rng.below(6)]
    tab.click("Pass from {giver.label}")
    groove = passing.after_pass(groove, usual_habits, giver)
    wait(300ms * rng.below(4))

    (drummer, step) = (giver.ahead(1 + rng.below(2)), rng.below(8))
    square = "{drummer.label}, step {step + 1}"
    was_hit = tab.attribute(square, "aria-pressed") == "true"
    tab.click(square)
    expect tab.attribute(square, "aria-pressed") == "{not was_hit}"
    if groove.part(drummer).has_hit(step) == was_hit {
      groove = groove.with_part(drummer, groove.part(drummer).toggled(step))
    }
  }

  wait(5s)
  expect rings(tab) == groove.notation()
}

test "the jam is heard at the chosen tempo and meter, even if they change during a pass" {
  tab = open_jam()
  tab.click("Pass from Finn")
  tab.click("16 steps")
  tab.type("Tempo", "160")
  wait(1s)
  expect ring(tab, :ada) == "x.x.....x......."
  expect Speaker.heard(0, tempo: 160, steps: 16) == rings(tab)
}

test "a change of meter alone keeps the length of the bar" {
  tab = open_jam()
  tab.click("Play")
  tab.click("12 steps")
  expect Speaker.heard(0, steps: 12).starts_with("x.....x.....-")
}

test "the puzzle and the jam each wait while the other is played" {
  tab = open_tab("/")
  tab.click("Pass from Dev")
  tab.click("Jam")
  tab.click("Pass from Ada")
  tab.click("Jam")
  expect tab.texts(css(".tally dd")) == ["1", "1", "4 of 6"]
  tab.click("Jam")
  expect ring(tab, :bo) == "........" and ring(tab, :cleo) == "xxx.xxx."
  tab.click("Grooves")
  tab.click(css("a", showing: "Backbeat"))
  expect tab.texts(css(".brief h2")) == ["Backbeat"]
}

test "a jam is still there after a reload" {
  tab = open_jam()
  tab.click("Dev, step 2")
  tab.reload()
  tab.click("Jam")
  expect ring(tab, :dev) == ".x.....x"
}

test "a tempo is kept, though no square has been pressed" {
  tab = open_jam()
  tab.type("Tempo", "77")
  tab.click("Jam")
  tab.click("Jam")
  expect tab.value("Tempo") == "77"
}

test "a kept jam can be started again from the open level's target, and Undo brings it back" {
  tab = open_jam()
  tab.click("Dev, step 2")
  tab.visit("/?groove=round")
  tab.click("Jam")
  tab.click("Start from Round")
  expect ring(tab, :ada) == "xx....xx...." and tab.value("Tempo") == "112"
  tab.click("Undo")
  expect ring(tab, :dev) == ".x.....x"
}

test "a scrambled jam is a puzzle whose target is that groove, for a friend too" {
  tab = open_jam()
  tab.click("Finn, step 4")
  groove = rings(tab)
  (label, par) = each(("Easy", "3"), ("Tricky", "5"), ("Fiendish", "7"))
  tab.click(label)
  wait(1s)

  friend = open_tab(tab.address(), browser: "friend")
  expect friend.texts(css(".tally dd"))[1] == par and rings(friend) == rings(tab)
  friend.click("Hear the target")
  expect rings(friend) == groove
}

test "a jam of only two drummers is as hard as was asked for" {
  tab = open_jam()
  tab.click("Clear")
  for square in ["Ada, step 1", "Ada, step 5", "Bo, step 3", "Bo, step 7"] { tab.click(square) }
  for _ in 0..6 {
    tab.click("Fiendish")
    wait(1s)
    expect tab.texts(css(".tally dd"))[1] == "7"
    tab.click("Jam")
  }
}

// This groove has few starts, so one soon comes up twice running.
test "a scramble that's the same as the last one begins afresh" {
  set_time_limit(120s)
  tab = open_jam()
  for label in ["Clear", "Ada, step 1", "Bo, step 3", "Jam"] { tab.click(label) }
  var is_repeated = false
  while not is_repeated {
    last_address = tab.address()
    for label in ["Pass from Dev", "Jam", "Easy"] { tab.click(label) }
    wait(50ms)
    expect tab.texts(css(".tally dd"))[..2] == ["0", "3"]
    is_repeated = tab.address() == last_address
  }
}

test "an empty jam can't be made into a puzzle" {
  tab = open_jam()
  tab.click("Clear")
  tab.click("Easy")
  wait(1s)
  expect tab.has_text(css(".toast"), "Change the groove or the habits.") and tab.address() == "/"
}

// The drummers after those that are given are silent.
fn write_jam(by_seat: [Int], parts: [Str]) -> BrowserTab {
  tab = open_jam()
  tab.click("Clear")
  for seat, drummer in Drummer.all {
    tab.type("{drummer.label}'s habit", "{by_seat[seat]}")
    for step, mark in (parts.get(seat) else "").bytes {
      if mark == 'x' { tab.click("{drummer.label}, step {step + 1}") }
    }
  }

  tab
}

test "a pass uses the jam's habits, and a long one is shown as it was set" {
  tab = write_jam([1, 0, 11, 3, 2, 4], ["x..x....", "x..x....", "x......."])
  tab.click("Pass from Ada")
  wait(2s)
  expect ring(tab, :bo) == "........" and ring(tab, :cleo) == "x..x..x."
  expect arrows(tab) == "+1 +0 +11 +3 +2 +4"
}

test "a lap can silence all six, and one Undo brings them back" {
  tab = write_jam([0, 0, 0, 0, 0, 8], ["x..x...."; 6])
  unison = rings(tab)
  tab.click("Pass from Ada")
  for asleep in 1..=6 {
    expect tab.count(css(".flight")) == 1
    wait(810ms)
    expect tab.count(css(".asleep")) == asleep
  }

  expect tab.count(css(".flight")) == 0
  tab.click("Undo")
  expect rings(tab) == unison
}

test "a pass in the air keeps the habit that it set off with, and Undo goes back in order" {
  tab = write_jam([1, 2, 1, 3, 2, 4], ["x..x...."])
  tab.click("Pass from Ada")
  wait(300ms)
  tab.type("Bo's habit", "3")
  expect tab.count(css(".flight")) == 1 and ring(tab, :bo) == "........"
  wait(1s)
  expect ring(tab, :bo) == "..x..x.." and arrows(tab) == "+1 +3 +1 +3 +2 +4"
  tab.click("Undo")
  expect ring(tab, :bo) == "..x..x.." and arrows(tab) == usual_arrows
  expect tab.value("Bo's habit") == "2"
  tab.click("Undo")
  expect ring(tab, :bo) == "........"
}

test "undoing a habit leaves a pass in the air, and undoing the pass stops it" {
  tab = open_jam()
  tab.click("Pass from Dev")
  tab.type("Esi's habit", "5")
  tab.click("Undo")
  expect tab.count(css(".flight")) == 1 and rings(tab) == backbeat
  tab.click("Undo")
  expect tab.count(css(".flight")) == 0
  wait(1s)
  expect rings(tab) == backbeat
}

test "one button restores the usual habits, as one step that changes no dot" {
  tab = write_jam([0, 15, 1, 7, 2, 9], ["x..x...."])
  groove = rings(tab)
  tab.click("Usual habits")
  expect arrows(tab) == usual_arrows and rings(tab) == groove and tab.is_disabled("Usual habits")
  tab.click("Undo")
  expect arrows(tab) == "+0 +15 +1 +7 +2 +9" and rings(tab) == groove
}

test "the keys still pass and undo while a habit has the focus" {
  tab = open_jam()
  tab.type("Esi's habit", "0")
  tab.press_in("Esi's habit", "d")
  wait(1s)
  expect ring(tab, :esi) == "...x...x"
  for _ in 0..2 { tab.press_in("Esi's habit", "u") }
  expect rings(tab) == backbeat and arrows(tab) == usual_arrows
}

test "a habit alone is kept, until the jam is started again from a level" {
  tab = open_jam()
  tab.type("Dev's habit", "6")
  tab.reload()
  tab.visit("/?groove=samba")
  expect arrows(tab) == usual_arrows and tab.count(css("select")) == 0
  tab.click("Jam")
  expect rings(tab) == backbeat and tab.count(css("select")) == 6
  tab.type("Tempo", "77")
  for label in ["16 steps", "Clear"] { tab.click(label) }
  expect arrows(tab) == "+1 +2 +1 +6 +2 +4"
  tab.click("Start from Samba")
  expect ring(tab, :ada) == "x..xx..xx..xx..x" and arrows(tab) == usual_arrows
  tab.click("Undo")
  expect not rings(tab).has('x') and arrows(tab) == "+1 +2 +1 +6 +2 +4"
}

test "a link is the same puzzle, whatever the jam's habits" {
  tab = write_jam([5, 0, 7, 0, 9, 0], [])
  start = "oooooxoo-ooooxooo-ooooooxo-oooooooo-oooooooo-oooooooo"
  target = "oooooxoo-ooooxoox-ooooooxo-xooooooo-oooooooo-oooooooo"
  (ending, labels, keys) =
    each(("_2-2-2-2-2-2", "+2 +2 +2 +2 +2 +2", "ac"), ("", usual_arrows, "bcbac"))
  tab.visit("/?puzzle={start}_{target}_100{ending}")
  expect arrows(tab) == labels and tab.texts(css(".tally dd"))[1] == "{keys.size}"
  for key in keys.chars { tab.press("{key}") }
  wait(5s)
  expect tab.has_text(css(".verdict"), "It can't be done in fewer.")
}

test "a scramble's link carries the jam's habits, unless they're the usual ones" {
  (by_seat, parts, label, par, ending) = each(
    ([0; 6], ["x.......", "x......."], "Tricky", "5", "_112_0-0-0-0-0-0"),
    ([2; 6], ["x...x...", ""], "Fiendish", "7", "_112_2-2-2-2-2-2"),
    ([1, 2, 1, 3, 2, 4], ["xx......", ""], "Easy", "3", "_112"),
  )
  tab = write_jam(by_seat, parts)
  tab.click(label)
  wait(1s)
  friend = open_tab(tab.address(), browser: "friend")
  expect tab.address().ends_with(ending) and friend.texts(css(".tally dd"))[1] == par
  expect arrows(friend) == by_seat.map(habit => "+{habit}").join(" ")
}

test "a scramble that's refused leaves the jam as it was, and says what to try" {
  (habit, parts, label, advice) = each(
    (0, ["x.......", "x......."], "Fiendish", "Try an easier scramble."),
    (2, ["xx......", ""], "Easy", "Change the groove or the habits."),
    (2, ["xx......", ""], "Fiendish", "Change the groove or the habits."),
  )
  tab = write_jam([habit; 6], parts)
  before = (rings(tab), arrows(tab))
  tab.click(label)
  wait(1s)
  expect tab.has_text(css(".toast"), advice) and tab.texts(css(".brief h2")) == ["Jam"]
  expect (rings(tab), arrows(tab)) == before and tab.address() == "/"
}
