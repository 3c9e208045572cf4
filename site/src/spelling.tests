// Typing in a habit's list, where some of the letters are shortcuts too.
import random
import test_tabs { BrowserTab, css, wait }
import ./helpers { FakeSpeaker, arrows, backbeat, open_jam, rings }
import ./speaker { Speaker }

with test_tabs, Speaker = FakeSpeaker {}

fn open_list() -> BrowserTab {
  tab = open_jam()
  tab.set_frame_rate(1)
  tab.focus("Cleo's habit")
  tab
}

// No key may set off a pass.
fn spell(tab: BrowserTab, text: Str, pause: Duration = 0s) {
  for letter in text.chars {
    is_capital = letter is 'A'..='Z'
    if is_capital { tab.key_down("shift") }
    tab.press(if letter == ' ' { "space" } else { "{letter}" })
    if is_capital { tab.key_up("shift") }
    expect tab.count(css(".flight")) == 0
    wait(pause)
  }
}

test "typing a habit sets it, and changes no part" {
  tab = open_list()
  (text, habit) = each(("3 late", 3), ("on time", 0), ("12 late", 12))
  spell(tab, text)
  expect arrows(tab) == "+1 +2 +{habit} +3 +2 +4" and rings(tab) == backbeat
}

test "a shortcut works straight after a habit has been typed" {
  tab = open_list()
  spell(tab, "on time")
  tab.press("a")
  wait(2s)
  expect rings(tab) == "x...x...-........-xx.xxx.x-.......x-...x....-x......."
}

// These are read from the page, so that a new wording is tried too.
fn choices(tab: BrowserTab) -> List<Text> { tab.texts(css(".habits .cleo option")) }

test "each choice can be typed in each list, in small letters or capitals" {
  set_time_limit(120s)
  tab = open_list()
  (name, in_capitals) = (each("Ada", "Bo", "Cleo", "Dev", "Esi", "Finn"), each(false, true))
  expect choices(tab).size == 16
  for habit, choice in choices(tab) {
    // Chromium forgets what was typed when the focus leaves. A test's wait doesn't move its clock.
    for label in ["Tempo", "{name}'s habit"] { tab.focus(label) }
    spell(tab, if in_capitals { choice.upper_ascii() } else { choice })
    expect tab.value("{name}'s habit") == "{habit}"
  }

  expect rings(tab) == backbeat
}

test "no run of choices changes a part, however slowly they're typed, or if they're broken off" {
  set_time_limit(120s)
  tab = open_list()
  (all, pause) = (choices(tab), each(0s, 300ms, 5s))
  var rng = random.new(each(0..2))
  for _ in 0..30 {
    spell(tab, all[rng.below(all.size)].first_bytes(rng.below(4)), pause: pause)
    spell(tab, all[rng.below(all.size)], pause: pause)
  }

  expect rings(tab) == backbeat
}

test "at any point in a choice, each drummer's key passes unless it comes next" {
  set_time_limit(120s)
  tab = open_list()
  (choice, key) = (each("on time", "12 late"), each("a", "b", "c", "d", "e", "f"))
  for size in 0..=choice.size {
    if choice.starts_with("{choice[..size]}{key}") { continue }
    spell(tab, choice[..size])
    tab.press(key)
    expect tab.count(css(".flight")) == 1
    tab.press("u")
    expect tab.count(css(".flight")) == 0
  }
}

test "a choice that was begun is dropped when the focus leaves its list" {
  tab = open_list()
  spell(tab, "3 l")
  tab.focus("Dev's habit")
  tab.press_in(each("Dev's habit", "Cleo's habit", "Tempo"), "a")
  expect tab.count(css(".flight")) == 1
}

fn spelled(keys: [KeyEvent]) -> List<Bool> {
  var spelling = Spelling()
  keys.map(key => spelling.press(key, ["1 late", "10 late"]))
}

fn keys_for(text: Str) -> List<KeyEvent> {
  text.bytes.map(byte => KeyEvent { key: "{Char(byte)}" })
}

test "a false start doesn't hide the choice that follows it" {
  expect spelled(keys_for("110 late")) == [true; 8]
  expect spelled(keys_for("1 lxa")) == [true, true, true, false, false]
}

test "a key that types nothing, or is held down, neither spells a choice nor breaks it off" {
  other = each(
    KeyEvent { key: "Shift" },
    KeyEvent { key: "a", ctrl: true },
    KeyEvent { key: "l", repeat: true },
  )
  expect spelled(keys_for("1 l") + [other] + keys_for("a")) == [true, true, true, false, true]
}
