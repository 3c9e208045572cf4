// The jam's locks, as a player meets them.
import test_tabs { BrowserTab, css, open_tab, wait }
import ./drummer { Drummer }
import ./helpers {
  FakeSpeaker, arrows, backbeat, go_to_jam, locked, notices, open_jam, open_saved_jam, ring, rings,
  usual_arrows,
}
import ./speaker { Speaker }

with test_tabs, Speaker = FakeSpeaker {}

const bell = "x.x.xx.x.x.x"

// The press has to leave the jam alone, and say just who is in the way.
fn expect_stopped(tab: BrowserTab, label: Str, subject: Str) {
  before = (rings(tab), arrows(tab), locked(tab))
  tab.click(label)
  expect tab.texts(css(".toast")).last()?.starts_with("{subject} locked") == true
  expect tab.count(css(".flight")) == 0
  wait(6s)
  expect (rings(tab), arrows(tab), locked(tab)) == before and notices(tab) == 0
}

test "Clear leaves a locked part playing, and Undo takes back the two in order" {
  tab = open_jam(level: "bembe")
  bembe = rings(tab)
  for label in ["Lock Finn", "Clear"] { tab.click(label) }
  expect rings(tab) == "............-".repeat(5) + bell and tab.is_disabled("Clear")
  expect Speaker.strikes.size >= 5 and Speaker.strikes.all(strike => strike.0 == :finn)
  tab.click("Undo")
  expect rings(tab) == bembe and locked(tab) == "Finn" and tab.is_enabled("Clear")
  tab.click("Undo")
  expect rings(tab) == bembe and locked(tab) == "" and tab.is_disabled("Undo")
}

test "a locked drummer's squares don't answer until they're unlocked" {
  tab = open_jam(level: "bembe")
  tab.click("Lock Finn")
  for label in ["Finn, step 1", "Finn, step 2"] { expect_stopped(tab, label, "Finn is") }
  expect ring(tab, :finn) == bell
  tab.click("Undo")
  expect locked(tab) == "" and tab.is_disabled("Undo")
  tab.click("Finn, step 2")
  expect ring(tab, :finn) == "xxx.xx.x.x.x" and notices(tab) == 0
}

test "Start from keeps a locked part in the same meter, and a lock stops any other meter" {
  solo = "........-........-........-x..x..x.-........-........"
  tab = open_saved_jam(["........", "........", "........", "x..x..x."])
  tab.click("Lock Dev")
  go_to_jam(tab, "one-drop")
  tab.click("Start from One Drop")
  expect rings(tab) == "....x...-....x...-x.xxx.xx-x..x..x.-..x...x.-x......."
  expect arrows(tab) == "+4 +0 +2 +1 +3 +6" and notices(tab) == 0
  tab.click("Undo")
  expect rings(tab) == solo and locked(tab) == "Dev" and arrows(tab) == usual_arrows

  tab.click("8 steps")
  expect notices(tab) == 0
  expect_stopped(tab, "16 steps", "Dev is")
  go_to_jam(tab, "guaguanco")
  expect_stopped(tab, "Start from Guaguancó", "Dev is")
  expect rings(tab) == solo and arrows(tab) == usual_arrows

  for label in ["Lock Dev", "16 steps"] { tab.click(label) }
  expect ring(tab, :dev) == "x.....x.....x..."
  for label in ["Undo", "Start from Guaguancó"] { tab.click(label) }
  expect ring(tab, :dev) == "...x....x..x...." and arrows(tab) == "+13 +6 +4 +9 +15 +7"
}

test "a silent part that's locked stays silent, and stops a change of meter too" {
  tab = open_saved_jam(["x......."])
  for label in ["Lock Finn", "Lock Bo", "Start from Backbeat"] { tab.click(label) }
  expect rings(tab) == "x...x...-........-xxxxxxxx-.......x-...x....-........"
  expect_stopped(tab, "12 steps", "Bo and Finn are")
  expect_stopped(tab, "Bo, step 1", "Bo is")
}

test "a locked drummer can pass, and can be given another habit" {
  tab = open_saved_jam(["x..x....", "..x....x"])
  for label in ["Lock Ada", "Pass from Ada"] { tab.click(label) }
  wait(1s)
  expect ring(tab, :bo) == ".....x.x" and ring(tab, :ada) == "x..x...."
  tab.type("Ada's habit", "5")
  expect arrows(tab) == "+5 +2 +1 +3 +2 +4" and locked(tab) == "Ada" and notices(tab) == 0
}

test "a pass that would change a locked part is stopped, on any leg of a lap" {
  tab = open_saved_jam(["x..x...."; 6], habits: "0-0-0-0-0-0")
  drummer = each(Drummer.all)
  tab.click("Lock {drummer.label}")
  expect_stopped(tab, "Pass from Ada", "{drummer.label} is")
  tab.click("Undo")
  expect locked(tab) == "" and tab.is_disabled("Undo")
}

test "a lock doesn't stop a pass that ends before it, or one that has no hits" {
  tab = open_saved_jam(["x.......", "..x....."])
  for label in ["Lock Dev", "Pass from Cleo", "Pass from Ada"] { tab.click(label) }
  wait(2s)
  expect ring(tab, :bo) == "........" and ring(tab, :cleo) == "...x...." and notices(tab) == 0
}

test "a pass that a lock would stop has no preview, in the jam alone" {
  tab = open_jam()
  tab.click("Lock Bo")
  tab.hover("Pass from Bo")
  expect tab.count(css(".preview")) == 1
  tab.hover("Pass from Ada")
  expect tab.count(css(".preview")) == 0
  tab.click("Jam")
  tab.hover("Pass from Ada")
  expect tab.count(css(".preview")) == 1
}

// Ada's pass silences Bo, and then gives Cleo a hit.
fn start_long_pass() -> BrowserTab {
  tab = open_saved_jam(["x.......", "..x....."])
  tab.click("Pass from Ada")
  tab
}

test "a pass lands at once if a drummer that it has yet to reach is locked, in any tab" {
  tab = start_long_pass()
  locker = if each(false, true) { open_jam() } else { tab }
  (delay, name) = each((100ms, "Bo"), (100ms, "Cleo"), (900ms, "Cleo"))
  wait(delay)
  expect ring(tab, :cleo) == "........"
  locker.click("Lock {name}")
  expect tab.count(css(".flight")) == 0 and locked(tab) == name
  expect ring(tab, :bo) == "........" and ring(tab, :cleo) == "...x...."
}

test "Undo takes off a lock before it takes back the pass that the lock landed" {
  tab = start_long_pass()
  for label in ["Lock Cleo", "Undo"] { tab.click(label) }
  expect locked(tab) == "" and ring(tab, :cleo) == "...x...."
  tab.click("Undo")
  expect ring(tab, :bo) == "..x....." and ring(tab, :cleo) == "........"
}

test "a pass flies on through any other lock, and through whatever that stops" {
  tab = start_long_pass()
  wait(900ms)
  for label in ["Lock Bo", "Bo, step 1", "16 steps", "Pass from Ada", "Lock Dev", "Undo"] {
    tab.click(label)
    expect tab.count(css(".flight")) == 1 and ring(tab, :cleo) == "........"
  }

  wait(1s)
  expect ring(tab, :bo) == "........" and ring(tab, :cleo) == "...x...."
}

test "locking and unlocking neither start the music nor disturb it" {
  tab = open_jam()
  tab.click("Lock Bo")
  expect Speaker.strikes.is_empty()
  tab.click("Play")
  for label in ["Lock Ada", "Lock Bo", "Undo", "Lock Cleo", "Lock Ada"] {
    for _ in 0..4 {
      Speaker.time += 0.25
      wait(250ms)
    }

    tab.click(label)
    expect tab.count(css(".ring > .is-now")) == 6
  }

  for bar in 0..3 { expect Speaker.heard(bar) == backbeat }
}

test "a ring shows and says its lock once its dots have caught up with slow headphones" {
  Speaker.delay = 0.3
  tab = open_jam()
  for label in ["Play", "Bo, step 1", "Lock Bo"] { tab.click(label) }
  expect ring(tab, :bo) == "..x...x." and tab.count(css(".seat .padlock")) == 0
  wait(350ms)
  expect ring(tab, :bo) == "x.x...x." and locked(tab) == "Bo"
  expect tab.texts(css(".seat .sr-only")).map(about => about.ends_with(" Locked."))
    == [false, true, false, false, false, false]
}

test "a lock alone is kept, in every tab, and a puzzle takes no notice of it" {
  tab = open_jam()
  tab.click("Lock Bo")
  tab.reload()
  go_to_jam(tab, "samba")
  for it in [tab, open_jam(level: "samba")] { expect rings(it) == backbeat and locked(it) == "Bo" }

  tab.visit("/?groove=backbeat")
  expect tab.count(css(".lock, .padlock")) == 0
  tab.click("Pass from Ada")
  wait(1s)
  expect tab.has_text(css(".verdict"), "That's the groove!")
}

test "a scramble takes no notice of locks, and leaves them on" {
  tab = open_jam()
  for drummer in Drummer.all { tab.click("Lock {drummer.label}") }
  tab.click("Tricky")
  wait(1s)
  expect tab.texts(css(".tally dd"))[1] == "5" and tab.address().split('_').list().size == 3
  tab.click("Hear the target")
  expect rings(tab) == backbeat
  tab.click("Jam")
  expect rings(tab) == backbeat and locked(tab) == "Ada Bo Cleo Dev Esi Finn"
}

test "a jam that was saved earlier has no locks, and nor has one that can't be read" {
  tab = open_tab("/")
  (saved, groove) = each(
    (`{"groove":"x-.-x-.-x-.","tempo":77,"habits":"0-0-0-0-0-0"}`, "x-.-x-.-x-."),
    (`{"groove":"x-.-x-.-x-.","locks":"nobody"}`, "x-.-x-.-x-."),
    (`{"groove":"x-x","locks":"bo"}`, backbeat),
  )
  tab.store(:local, "jam", saved)
  tab.click("Jam")
  expect rings(tab) == groove and locked(tab) == ""
}

test "two tabs lock parts together, and neither's Undo takes off the other's lock" {
  (tab, other) = (open_jam(), open_jam())
  tab.click("Bo, step 1")
  other.click("Lock Bo")
  tab.press("u")
  expect_stopped(tab, "Bo, step 2", "Bo is")
  tab.click("Lock Esi")
  other.type("Tempo", "77")
  other.click("Clear")
  for it in [tab, other] {
    expect rings(it) == "........-x.x...x.-........-........-...x....-........"
    expect locked(it) == "Bo Esi"
  }
}

test "a press that a lock stops starts the music, unless it's paused" {
  tab = open_jam()
  tab.click("Lock Bo")
  label = each("Bo, step 1", "12 steps", "Pass from Ada")
  tab.click(label)
  expect tab.has_text(css(".toast"), "Bo is locked, so nothing has changed.")
  expect rings(tab) == backbeat and tab.is_visible("Pause") and not Speaker.strikes.is_empty()

  for button in ["Dismiss", "Pause", label] { tab.click(button) }
  expect tab.has_text(css(".toast"), "Bo is locked, so nothing has changed.")
  expect rings(tab) == backbeat and tab.is_visible("Play") and Speaker.strikes.is_empty()
}

test "with all six locked, Start from takes just the habits, as one step and with no notice" {
  tab = open_jam()
  for drummer in Drummer.all { tab.click("Lock {drummer.label}") }
  tab.reload()
  go_to_jam(tab, "one-drop")
  for _ in 0..2 { tab.click("Start from One Drop") }
  expect rings(tab) == backbeat and arrows(tab) == "+4 +0 +2 +1 +3 +6" and notices(tab) == 0
  tab.click("Undo")
  expect arrows(tab) == usual_arrows and locked(tab) == "Ada Bo Cleo Dev Esi Finn"
  expect tab.is_disabled("Undo")
}
