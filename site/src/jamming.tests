// What each change to the jam does to the music, to a pass that's in the air and to a preview.
import test_tabs { BrowserTab, css }
import ./helpers { FakeSpeaker, open_jam }
import ./speaker { Speaker }

with test_tabs, Speaker = FakeSpeaker {}

// The presses are made by keys, which leaves the pointer where it is.
table Press   | starts_music: Bool | lands_pass: Bool | ends_preview: Bool {
  square      | true               | true             | true
  clear       | true               | true             | true
  start_from  | true               | true             | true
  meter       | true               | true             | true
  same_meter  | true               | true             | true
  lock        | false              | false            | true
  undone_lock | false              | false            | true
  habit       | false              | false            | false
  tempo       | false              | false            | false
}

fn Press.make(self, tab: BrowserTab) {
  match self {
    :square => tab.press_in("Finn, step 2", "enter")
    :clear => tab.press_in("Clear", "enter")
    :start_from => tab.press_in("Start from Backbeat", "enter")
    :meter => tab.press_in("12 steps", "enter")
    :same_meter => tab.press_in("8 steps", "enter")
    :lock => tab.press_in("Lock Finn", "enter")
    :undone_lock => for label in ["Lock Finn", "Undo"] { tab.press_in(label, "enter") }
    :habit => tab.type("Bo's habit", "5")
    :tempo => tab.type("Tempo", "77")
  }
}

test "only a press that's meant for the parts starts the music" {
  (tab, press) = (open_jam(), each(Press.all))
  press.make(tab)
  expect tab.texts(css(".play")) == [if press.starts_music { "Pause" } else { "Play" }]
}

test "only a press that's meant for the parts lands a pass, even if it changes none" {
  (tab, press) = (open_jam(), each(Press.all))
  tab.click("Pass from Ada")
  press.make(tab)
  expect tab.count(css(".flight")) == if press.lands_pass { 0 } else { 1 }
}

test "a preview outlasts only a habit and the tempo" {
  (tab, press) = (open_jam(), each(Press.all))
  tab.hover("Pass from Dev")
  expect tab.count(css(".preview")) == 1
  press.make(tab)
  expect tab.count(css(".preview")) == if press.ends_preview { 0 } else { 1 }
}
