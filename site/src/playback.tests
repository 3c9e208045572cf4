import test_tabs { BrowserTab, css, open_tab, role, wait }
import ./helpers { FakeSpeaker, backbeat, dots, listen, ring, rings }

with test_tabs, Speaker = FakeSpeaker {}

// At the first level's 112 beats a minute, a bar lasts 2.14 seconds and a step 268 ms.
const opening = "x...x...-........-xxxxxxxx-.......x-...x....-x......."

fn is_on_step(tab: BrowserTab, step: Int) -> Bool {
  tab.count(css(".ring > .is-now:nth-child({step + 1})")) == 6
}

fn first_steps(notation: Str) -> Text { notation.split('-').list().map(part => part[..1]).join("") }

test "nothing sounds until Play, and then every bar is what the dots show" {
  tab = open_tab("/")
  listen(3s)
  expect Speaker.strikes.is_empty()
  tab.click("Play")
  listen(9s)
  for bar in 0..4 { expect Speaker.heard(bar) == opening }
}

test "a pass that lands at any point in a bar is heard throughout the next" {
  set_time_limit(120s)
  tab = open_tab("/")
  tab.set_frame_rate(4)
  tab.click("Play")

  // The pass takes 800 ms to land, and the second bar runs from 2.24 to 4.39 seconds.
  listen(each(1500ms, 2500ms, 3300ms, 3550ms))
  tab.click("Pass from Finn")
  listen(8s)
  expect rings(tab) == "xx..x...-........-xxxxxxxx-.......x-...x....-x......."
  expect Speaker.heard(2) == rings(tab) and Speaker.heard(3) == rings(tab)
}

test "the first pass starts the music, but none restarts it after Pause" {
  tab = open_tab("/")
  tab.click("Pass from Dev")
  listen(1s)
  tab.click("Pause")
  paused_at = Speaker.time
  tab.click("Pass from Dev")
  listen(3s)
  expect not Speaker.strikes.is_empty() and Speaker.strikes.all(strike => strike.1 < paused_at)
  expect tab.count(css(".is-now")) == 0
}

test "Play after Pause begins a whole bar" {
  tab = open_tab("/")
  tab.click("Play")
  listen(3s)
  tab.click("Pause")
  Speaker.strikes.clear()
  tab.click("Play")
  listen(3s)
  expect Speaker.heard(0) == opening
}

test "the lit dot waits for the sound to reach the ear" {
  Speaker.delay = 0.5
  tab = open_tab("/")
  tab.click("Play")
  listen(1500ms)
  expect is_on_step(tab, 3)
  expect tab.attribute(css(".chart .ada .playhead"), "x") == "180"
}

// The second bar leaves the browser at 2.24 seconds and is heard from 2.54. The pass lands at 2.3.
test "with slow headphones, a bar doesn't begin with dots that it was too late to play" {
  Speaker.delay = 0.3
  tab = open_tab("/")
  tab.click("Play")
  listen(1500ms)
  tab.click("Pass from Cleo")
  listen(1050ms)
  expect is_on_step(tab, 0)
  expect first_steps(rings(tab)) == first_steps(Speaker.heard(1))

  listen(100ms)
  expect rings(tab) == "x...x...-........-xxxxxxxx-xxxxxxx.-...x....-x......."
  listen(4s)
  expect Speaker.heard(2) == rings(tab)
}

test "while a jam's rings wait for slow headphones, its squares answer and nothing looks wrong" {
  Speaker.delay = 0.3
  tab = open_tab("/")
  for label in ["Jam", "Play", "Bo, step 1", "Bo, step 3"] { tab.click(label) }
  expect tab.attribute("Bo, step 1", "aria-pressed") == "true" and ring(tab, :bo) == "..x...x."
  listen(350ms)
  expect ring(tab, :bo) == "x.....x."
}

test "the rings end up right if the headphones come out, the sound stalls or it's paused" {
  Speaker.delay = 0.3
  tab = open_tab("/")
  for label in ["Jam", "Play", "Bo, step 1"] { tab.click(label) }
  Speaker.delay = each(0.0, 0.3)
  tab.click("Bo, step 3")
  for _ in 0..each(0..3) { tab.click(css(".play")) }
  tab.click("Bo, step 5")

  // The speaker's clock stands still.
  wait(1s)
  expect ring(tab, :bo) == "x...x.x."
}

test "the music goes on in a hidden tab" {
  tab = open_tab("/")
  tab.click("Play")
  tab.hide()
  listen(12s)
  expect Speaker.heard(4) == opening
}

test "no hit is lost if the page's timers fire only once a second" {
  tab = open_tab("/")
  tab.click("Play")
  tab.hide()
  for _ in 0..9 {
    Speaker.time += 1.0
    wait(250ms)
  }

  for bar in 0..4 { expect Speaker.heard(bar) == opening }
}

test "with no sound, the page says so and can still be played" {
  Speaker.works = false
  tab = open_tab("/")
  tab.click("Pass from Ada")
  listen(1s)
  expect tab.is_disabled("No sound here") and tab.is_visible(css(".verdict"))
}

test "the target is shown while it's heard, for two bars" {
  tab = open_tab("/")
  tab.click("Hear the target")
  listen(1s)
  expect dots(tab, ".chart .bo .steps") == "..x...x."
  for bar, expected in [backbeat, backbeat, opening] {
    expect rings(tab) == expected
    listen(2150ms)
    expect Speaker.heard(bar) == expected
  }

  expect tab.attribute("Hear the target", "aria-pressed") == "false"
  expect tab.count(css(".verdict")) == 0
}

test "Replay gives a bar to every stage, however quickly the passes were made" {
  tab = open_tab("/")
  tab.click("Pass from Dev")
  tab.click("Pass from Ada")
  Speaker.strikes.clear()
  tab.click("Replay")
  listen(1s)
  stages = [
    (opening, "This is where you began."),
    (
      "x...x...-........-xxxxxxxx-.......x-.x.x....-x.......",
      "This is after pass 1 of 2, from Dev.",
    ),
    (
      "x...x...-..x...x.-xxxxxxxx-.......x-.x.x....-x.......",
      "This is after pass 2 of 2, from Ada.",
    ),
  ]
  for bar, (expected, caption) in stages {
    expect rings(tab) == expected and tab.texts(role(:status)) == ["Listen. {caption}"]
    listen(2150ms)
    expect Speaker.heard(bar) == expected
  }
}

test "a pass, Pause or a second press cuts the target short" {
  tab = open_tab("/")
  tab.click("Hear the target")
  listen(1s)
  tab.click(each("Pass from Bo", "Pause", "Hear the target"))
  expect rings(tab) == opening
  listen(4s)
  expect Speaker.strikes.all(strike => strike.0 != :bo or strike.1 < 1.0)
}

test "another level is played at its own tempo, with nothing left over from the last" {
  tab = open_tab("/")
  tab.click("Play")
  listen(1s)
  tab.click("Grooves")
  tab.click(css("a", showing: "Round"))
  Speaker.strikes.retain(strike => strike.1 > 1.0)
  listen(5s)
  expect Speaker.strikes.all(strike => strike.0 == :ada)
  expect Speaker.heard(1, tempo: 120, steps: 12) == rings(tab)
}

test "the music goes on through a change of habits, and its Undo" {
  tab = open_tab("/")
  for label in ["Jam", "Play"] { tab.click(label) }
  listen(1s)
  tab.type("Bo's habit", "0")
  for label in ["Usual habits", "Undo"] {
    listen(1500ms)
    tab.click(label)
  }

  listen(5s)
  for bar in 0..4 { expect Speaker.heard(bar) == backbeat }
}

test "the music goes on through a scramble that's refused" {
  tab = open_tab("/")
  for label in ["Jam", "Clear", "Pause", "Ada, step 1", "Play"] { tab.click(label) }
  listen(1s)
  tab.click("Fiendish")
  listen(1s)
  expect tab.has_text(css(".toast"), "Change the groove")
  listen(5s)
  for bar in 0..3 {
    expect Speaker.heard(bar) == "x......." + "-........".repeat(5)
  }
}
