import test_tabs { BrowserTab, css }
import ./circle { Circle }
import ./drummer { Drummer }
import ./habits { Habit, Habits }
import ./speaker { Speaker }

pub fn circle_of(notation: Str) -> Circle {
  Circle.parse(notation) else panic("that isn't a circle")
}

pub fn habits_of(by_seat: [Habit; 6]) -> Habits { Habits { by_seat } }

// Reads the dots in an element. An x is a hit that's wanted, a ! one that isn't, and an o one
// that's missing. Every shape in them has to be visible.
pub fn dots(tab: BrowserTab, parent: Str) -> Text {
  shapes = css("{parent} > .dot > *")
  expect tab.texts(shapes).size == tab.count(shapes)

  var text = ""
  for position in 1..=tab.count(css("{parent} > .dot")) {
    classes = tab.attribute(css("{parent} > :nth-child({position})"), "class") else ""
    for (name, symbol) in [("right", "x"), ("extra", "!"), ("missing", "o"), ("rest", ".")] {
      if classes.contains(name) { text.add(symbol) }
    }
  }

  text
}

pub fn ring(tab: BrowserTab, drummer: Drummer) -> Text { dots(tab, ".seat.{drummer.name} .ring") }

// What the six rings say is being played, in a circle's notation.
pub fn rings(tab: BrowserTab) -> Text {
  Drummer.all.map(drummer => ring(tab, drummer)).join("-").replace("!", "x").replace("o", ".")
}

// The labels on the arrows, from Ada's to Finn's.
pub fn arrows(tab: BrowserTab) -> Text { tab.texts(css(".arrow text")).join(" ") }

// A speaker that keeps every strike that isn't canceled. Its clock moves only when a test moves it.
pub shared type FakeSpeaker {
  pub works: Bool = true,
  pub time: F64 = 0.0,
  pub delay: F64 = 0.0,
  pub strikes: List<(Drummer, F64)> = [],
}

pub FakeSpeaker is Speaker {
  fn switch_on(self) -> Bool { @works }
  fn now(self) -> F64 { @time }
  fn latency(self) -> F64 { @delay }
  fn book(edit self, drummer: Drummer, time: F64) { @strikes.push((drummer, time)) }
  fn cancel_from(edit self, time: F64) { @strikes.retain(strike => strike.1 < time) }
}

// One bar, counted from the very first strike, in a circle's notation. A doubled strike is a ?.
pub fn FakeSpeaker.heard(self, bar: Int, tempo: Int = 112, steps: Size = 8) -> Text {
  rows = Drummer.all.map(drummer => {
    var row = ""
    for step in 0..steps {
      time = @strikes[0].1 + F64(bar * steps + step) * 240.0 / F64(tempo * steps)
      count = @strikes.count(strike => strike.0 == drummer and strike.1.is_near(time, 0.001))
      row.add(match count {
        0 => "."
        1 => "x"
        else => "?"
      })
    }

    row
  })

  rows.join("-")
}
