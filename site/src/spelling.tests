// Typing in a habit's list, where some of the letters are shortcuts too.
import test_tabs { BrowserTab, css, open_tab, wait }
import ./helpers { FakeSpeaker, arrows, rings }
import ./speaker { Speaker }

with test_tabs, Speaker = FakeSpeaker {}

const backbeat = "x...x...-..x...x.-xxxxxxxx-.......x-...x....-x......."

fn open_list() -> BrowserTab {
  tab = open_tab("/")
  tab.click("Jam")
  tab.focus("Cleo's habit")
  tab
}

// No key may set off a pass.
fn spell(tab: BrowserTab, text: Str) {
  for letter in text.chars {
    tab.press(if letter == ' ' { "space" } else { "{letter}" })
    expect tab.count(css(".flight")) == 0
  }
}

test "typing a habit sets it, and changes no part" {
  tab = open_list()
  (text, habit) = each(("3 late", 3), ("on time", 0), ("12 late", 12))
  spell(tab, text)
  expect arrows(tab) == "+1 +2 +{habit} +3 +2 +4" and rings(tab) == backbeat
}

test "a shortcut works straight after a habit has been typed" {
  tab = open_list()
  spell(tab, "on time")
  tab.press("a")
  wait(2s)
  expect rings(tab) == "x...x...-........-xx.xxx.x-.......x-...x....-x......."
}
