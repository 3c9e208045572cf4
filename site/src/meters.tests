// Changes of meter in the jam, as a player meets them.
import random
import test_tabs { BrowserTab, css, wait }
import ./circle { Circle }
import ./drummer { Drummer }
import ./helpers { FakeSpeaker, arrows, circle_of, open_jam, ring, rings, store_jam }
import ./pattern { Steps }
import ./speaker { Speaker }

with test_tabs, Speaker = FakeSpeaker {}

test "each meter is made from the first groove, and Undo goes back through them" {
  tab = open_jam(level: "bembe")
  bembe = rings(tab)
  in_eight = "x.x.x.x.-..x...x.-xxxxxxxx-...x...x-xx.x.xx.-xx.x.xxx"
  in_sixteen = "x...x...x...x...-....x.......x...-x..xx..xx..xx..x-"
    + ".....x.x.....x.x-x..x...x.x..x...-x..x.x.x.x..x..x"

  for (label, groove) in [("8 steps", in_eight), ("16 steps", in_sixteen), ("12 steps", bembe)] {
    tab.click(label)
    expect rings(tab) == groove
  }

  for groove in [in_sixteen, in_eight, bembe] {
    tab.click("Undo")
    expect rings(tab) == groove
  }

  expect ring(tab, :finn) == "x.x.xx.x.x.x" and tab.is_disabled("Undo")
}

test "a square makes the groove a new one, unless it's undone, and a habit or the tempo doesn't" {
  tab = open_jam(level: "bembe")
  bembe = rings(tab)
  for label in ["8 steps", "Ada, step 2", "12 steps"] { tab.click(label) }
  expect ring(tab, :ada) == "x.xx..x..x.." and ring(tab, :dev) == ".....x.....x"
  expect ring(tab, :finn) == "x.x..x..xx.x"

  for _ in 0..2 { tab.click("Undo") }
  expect ring(tab, :ada) == "x.x.x.x."
  tab.type("Bo's habit", "5")
  tab.type("Tempo", "77")
  tab.click("12 steps")
  expect rings(tab) == bembe and arrows(tab) == "+1 +5 +1 +3 +2 +4"
}

const meters: List<Steps> = [8, 12, 16]

// Finn is silent, so that there's a pass which changes no part.
fn drawn_groove(edit rng: random.Rng, steps: Steps) -> Circle {
  var groove = Circle.silence(steps)
  for drummer in Drummer.all[..5] {
    for step in 0..steps {
      if rng.below(2) == 0 {
        groove = groove.with_part(drummer, groove.part(drummer).toggled(step))
      }
    }
  }

  groove
}

// None of these leaves a part changed.
type Aside = habit | tempo | lock | stopped | undone | empty_pass | puzzle | scramble

fn make_aside(tab: BrowserTab, aside: Aside, choice: Int) {
  match aside {
    :habit => tab.type("Bo's habit", "{choice % 16}")
    :tempo => tab.type("Tempo", "{60 + choice}")
    :lock => for _ in 0..2 { tab.click("Lock Dev") }
    :stopped => for label in ["Lock Bo", "Bo, step 1", "8 steps", "16 steps", "Lock Bo"] {
      tab.click(label)
    }
    :undone => for label in [["Ada, step 2", "Pass from Cleo", "Clear"][choice % 3], "Undo"] {
      tab.click(label)
    }
    :empty_pass => tab.click("Pass from Finn")
    :puzzle => for label in ["Jam", "Pass from Dev", "Undo", "Jam"] { tab.click(label) }
    :scramble => {
      tab.click("Easy")
      wait(100ms)
      if tab.count(css(".squares")) == 0 { tab.click("Jam") }
    }
  }
}

test "no tour of the meters loses a groove, whatever else is done that changes no part" {
  set_time_limit(120s)
  (home, aside) = (each(meters), each(Aside.all))
  var rng = random.stream(home, Int(aside))
  groove = drawn_groove(edit rng, home)
  tab = open_jam(level: "backbeat")
  tab.set_frame_rate(1)
  store_jam(tab, groove.notation())

  // It tries each meter, in a drawn order, and then goes home.
  var tour = copy meters
  rng.shuffle(edit tour)
  for steps in tour + [home] {
    tab.click("{steps} steps")
    expected = if steps == home { groove } else { groove.resized(steps) }
    expect rings(tab) == expected.notation()
    make_aside(tab, aside, rng.below(100))
  }
}

test "a change to a part is never lost to a later change of meter, whichever tab made it" {
  set_time_limit(120s)
  tab = open_jam(level: "bembe")
  tab.click("8 steps")
  writer = if each(false, true) { open_jam(level: "bembe") } else { tab }
  writer.click(each("Dev, step 1", "Pass from Finn", "Clear", "Start from Bembé"))
  wait(5s)
  changed = circle_of(rings(writer))
  for steps in [Steps(16), changed.steps] {
    tab.click("{steps} steps")
    expect rings(tab) == changed.resized(steps).notation()
  }
}

test "after a reload, meters are made from the groove as it stands" {
  tab = open_jam(level: "bembe")
  tab.click("8 steps")
  tab.reload()
  for label in ["Jam", "12 steps"] { tab.click(label) }
  expect ring(tab, :dev) == ".....x.....x" and ring(tab, :finn) == "x.x..x..xx.x"
  tab.click("Undo")
  expect ring(tab, :finn) == "xx.x.xxx" and tab.is_disabled("Undo")
}

test "a part that's changed and changed back makes the groove a new one, until both are undone" {
  tab = open_jam(level: "bembe")
  bembe = rings(tab)
  for label in ["8 steps", "Ada, step 2", "Ada, step 2", "12 steps"] { tab.click(label) }
  expect ring(tab, :finn) == "x.x..x..xx.x"
  for label in ["Undo", "Undo", "Undo", "12 steps"] { tab.click(label) }
  expect rings(tab) == bembe and ring(tab, :finn) == "x.x.xx.x.x.x"
}

test "a change of meter lands a pass at once, and is made from what the pass left" {
  tab = open_jam()
  tab.click("Pass from Ada")
  expect tab.count(css(".flight")) == 1
  tab.click("12 steps")
  expect tab.count(css(".flight")) == 0
  expect ring(tab, :bo) == "............" and ring(tab, :cleo) == "x.xx..x.xx.."
  tab.click("8 steps")
  expect ring(tab, :bo) == "........" and ring(tab, :cleo) == "xxx.xxx."
}
