// Scrambling a jam, and the link that comes of it, as a player meets them.
import test_tabs { css, open_tab, wait }
import ./helpers { FakeSpeaker, arrows, open_jam, rings, usual_arrows, write_jam }
import ./speaker { Speaker }

with test_tabs, Speaker = FakeSpeaker {}

test "a scrambled jam is a puzzle whose target is that groove, for a friend too" {
  tab = open_jam()
  tab.click("Finn, step 4")
  groove = rings(tab)
  (label, par) = each(("Easy", "3"), ("Tricky", "5"), ("Fiendish", "7"))
  tab.click(label)
  wait(1s)

  friend = open_tab(tab.address(), browser: "friend")
  expect friend.texts(css(".tally dd"))[1] == par and rings(friend) == rings(tab)
  friend.click("Hear the target")
  expect rings(friend) == groove
}

test "a jam of only two drummers is as hard as was asked for" {
  tab = open_jam()
  tab.click("Clear")
  for square in ["Ada, step 1", "Ada, step 5", "Bo, step 3", "Bo, step 7"] { tab.click(square) }
  for _ in 0..6 {
    tab.click("Fiendish")
    wait(1s)
    expect tab.texts(css(".tally dd"))[1] == "7"
    tab.click("Jam")
  }
}

// This groove has few starts, so one soon comes up twice running.
test "a scramble that's the same as the last one begins afresh" {
  set_time_limit(120s)
  tab = open_jam()
  for label in ["Clear", "Ada, step 1", "Bo, step 3", "Jam"] { tab.click(label) }
  var is_repeated = false
  while not is_repeated {
    last_address = tab.address()
    for label in ["Pass from Dev", "Jam", "Easy"] { tab.click(label) }
    wait(50ms)
    expect tab.texts(css(".tally dd"))[..2] == ["0", "3"]
    is_repeated = tab.address() == last_address
  }
}

test "an empty jam can't be made into a puzzle" {
  tab = open_jam()
  tab.click("Clear")
  tab.click("Easy")
  wait(1s)
  expect tab.has_text(css(".toast"), "Change the groove or the habits.") and tab.address() == "/"
}

test "a scramble that's refused leaves the jam as it was, and says what to try" {
  (habit, parts, label, advice) = each(
    (0, ["x.......", "x......."], "Fiendish", "Try an easier scramble."),
    (2, ["xx......", ""], "Easy", "Change the groove or the habits."),
    (2, ["xx......", ""], "Fiendish", "Change the groove or the habits."),
  )
  tab = write_jam([habit; 6], parts)
  before = (rings(tab), arrows(tab))
  tab.click(label)
  wait(1s)
  expect tab.has_text(css(".toast"), advice) and tab.texts(css(".brief h2")) == ["Jam"]
  expect (rings(tab), arrows(tab)) == before and tab.address() == "/"
}

test "a scramble's link carries the jam's habits, unless they're the usual ones" {
  (by_seat, parts, label, par, ending) = each(
    ([0; 6], ["x.......", "x......."], "Tricky", "5", "_112_0-0-0-0-0-0"),
    ([2; 6], ["x...x...", ""], "Fiendish", "7", "_112_2-2-2-2-2-2"),
    ([1, 2, 1, 3, 2, 4], ["xx......", ""], "Easy", "3", "_112"),
  )
  tab = write_jam(by_seat, parts)
  tab.click(label)
  wait(1s)
  friend = open_tab(tab.address(), browser: "friend")
  expect tab.address().ends_with(ending) and friend.texts(css(".tally dd"))[1] == par
  expect arrows(friend) == by_seat.map(habit => "+{habit}").join(" ")
}

test "a link is the same puzzle, whatever the jam's habits" {
  tab = write_jam([5, 0, 7, 0, 9, 0], [])
  start = "oooooxoo-ooooxooo-ooooooxo-oooooooo-oooooooo-oooooooo"
  target = "oooooxoo-ooooxoox-ooooooxo-xooooooo-oooooooo-oooooooo"
  (ending, labels, keys) =
    each(("_2-2-2-2-2-2", "+2 +2 +2 +2 +2 +2", "ac"), ("", usual_arrows, "bcbac"))
  tab.visit("/?puzzle={start}_{target}_100{ending}")
  expect arrows(tab) == labels and tab.texts(css(".tally dd"))[1] == "{keys.size}"
  for key in keys.chars { tab.press("{key}") }
  wait(5s)
  expect tab.has_text(css(".verdict"), "It can't be done in fewer.")
}
