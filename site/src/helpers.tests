// What the tests share. Slow models stay in the files that use them.
import test_tabs { BrowserTab, css, open_tab, wait }
import ./circle { Circle }
import ./drummer { Drummer }
import ./habits { Habit, Habits }
import ./speaker { Speaker }

with Speaker = FakeSpeaker {}

// The first level's target, which is how a new jam begins.
pub const backbeat = "x...x...-..x...x.-xxxxxxxx-.......x-...x....-x......."

pub const usual_arrows = "+1 +2 +1 +3 +2 +4"

pub fn circle_of(notation: Str) -> Circle {
  Circle.parse(notation) else panic("that isn't a circle")
}

pub fn habits_of(by_seat: [Habit; 6]) -> Habits { Habits { by_seat } }

// A pattern's notation, with a hit for each mark that's true.
pub fn notation_of(marks: [Bool]) -> Text {
  marks.map(is_hit => if is_hit { "x" } else { "." }).join("")
}

// Opens a new tab, at that level if one is given, and presses Jam.
pub fn open_jam(level: Str? = none) -> BrowserTab {
  tab = open_tab(if level is some(id) { "/?groove={id}" } else { "/" })
  tab.click("Jam")
  tab
}

pub fn go_to_jam(tab: BrowserTab, level: Str) {
  tab.visit("/?groove={level}")
  tab.click("Jam")
}

// Opens the jam, and enters these habits and parts by its controls. The drummers after those that
// are given are silent.
pub fn write_jam(by_seat: [Int], parts: [Str]) -> BrowserTab {
  tab = open_jam()
  tab.click("Clear")
  for seat, drummer in Drummer.all {
    tab.type("{drummer.label}'s habit", "{by_seat[seat]}")
    for step, mark in (parts.get(seat) else "").bytes {
      if mark == 'x' { tab.click("{drummer.label}, step {step + 1}") }
    }
  }

  tab
}

// Saves a jam, as another tab would. A field that isn't given is left out. The JSON is written
// here, and not by the page's own code, so that a change to what's saved is noticed.
pub fn store_jam(tab: BrowserTab, groove: Str, tempo: Int? = none, habits: Str? = none) {
  var fields = "\"groove\":\"{groove}\""
  if tempo is some(beats) { fields.add(",\"tempo\":{beats}") }
  if habits is some(notation) { fields.add(",\"habits\":\"{notation}\"") }
  tab.store(:local, "jam", "\{{fields}}")
}

// A jam of eight steps, with nothing to undo. The drummers after those that are given are silent.
pub fn open_saved_jam(parts: [Str], habits: Str = "1-2-1-3-2-4") -> BrowserTab {
  groove = Drummer.all.map(drummer => Text(parts.get(drummer.seat()) else "........")).join("-")
  tab = open_tab("/")
  store_jam(tab, groove, habits: habits)
  tab.click("Jam")
  tab
}

// The names of those who are locked. The rings have to agree with the buttons.
pub fn locked(tab: BrowserTab) -> Text {
  names = tab.texts(css(".lock[aria-pressed=true] b"))
  expect tab.texts(css(".seat:has(.padlock) text")) == names
  names.join(" ")
}

pub fn notices(tab: BrowserTab) -> Int { tab.count(css(".toast")) }

// Reads the dots in an element. An x is a hit that's wanted, a ! one that isn't, and an o one
// that's missing. Every shape in them has to be visible.
pub fn dots(tab: BrowserTab, parent: Str) -> Text {
  shapes = css("{parent} > .dot > *")
  expect tab.texts(shapes).size == tab.count(shapes)

  var text = ""
  for position in 1..=tab.count(css("{parent} > .dot")) {
    classes = tab.attribute(css("{parent} > :nth-child({position})"), "class") else ""
    for (name, symbol) in [("right", "x"), ("extra", "!"), ("missing", "o"), ("rest", ".")] {
      if classes.contains(name) { text.add(symbol) }
    }
  }

  text
}

pub fn ring(tab: BrowserTab, drummer: Drummer) -> Text { dots(tab, ".seat.{drummer.name} .ring") }

// What the six rings say is being played, in a circle's notation.
pub fn rings(tab: BrowserTab) -> Text {
  Drummer.all.map(drummer => ring(tab, drummer)).join("-").replace("!", "x").replace("o", ".")
}

// The labels on the arrows, from Ada's to Finn's.
pub fn arrows(tab: BrowserTab) -> Text { tab.texts(css(".arrow text")).join(" ") }

// A speaker that keeps every strike that isn't canceled. Its clock moves only when a test moves it.
pub shared type FakeSpeaker {
  pub works: Bool = true,
  pub time: F64 = 0.0,
  pub delay: F64 = 0.0,
  pub strikes: List<(Drummer, F64)> = [],
}

pub FakeSpeaker is Speaker {
  fn switch_on(self) -> Bool { @works }
  fn now(self) -> F64 { @time }
  fn latency(self) -> F64 { @delay }
  fn book(edit self, drummer: Drummer, time: F64) { @strikes.push((drummer, time)) }
  fn cancel_from(edit self, time: F64) { @strikes.retain(strike => strike.1 < time) }
}

// One bar, counted from the very first strike, in a circle's notation. A doubled strike is a ?.
pub fn FakeSpeaker.heard(self, bar: Int, tempo: Int = 112, steps: Size = 8) -> Text {
  rows = Drummer.all.map(drummer => {
    var row = ""
    for step in 0..steps {
      time = @strikes[0].1 + F64(bar * steps + step) * 240.0 / F64(tempo * steps)
      count = @strikes.count(strike => strike.0 == drummer and strike.1.is_near(time, 0.001))
      row.add(match count {
        0 => "."
        1 => "x"
        else => "?"
      })
    }

    row
  })

  rows.join("-")
}

// Lets time pass for both the page and the speaker.
pub fn listen(time: Duration) {
  for _ in 0..time.ms() / 50 {
    Speaker.time += 0.05
    wait(50ms)
  }
}
