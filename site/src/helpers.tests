import test_tabs { BrowserTab, css }
import ./circle { Circle }
import ./drummer { Drummer }

pub fn circle_of(notation: Str) -> Circle {
  Circle.parse(notation) else panic("that isn't a circle")
}

// Reads the dots in an element. An x is a hit that's wanted, a ! one that isn't, and an o one
// that's missing.
pub fn dots(tab: BrowserTab, parent: Str) -> Text {
  var text = ""
  for position in 1..=tab.count(css("{parent} > .dot")) {
    classes = tab.attribute(css("{parent} > :nth-child({position})"), "class") else ""
    for (name, symbol) in [("right", "x"), ("extra", "!"), ("missing", "o"), ("rest", ".")] {
      if classes.contains(name) { text.add(symbol) }
    }
  }

  text
}

pub fn ring(tab: BrowserTab, drummer: Drummer) -> Text { dots(tab, ".seat.{drummer.name} .ring") }

// What the six rings say is being played, in a circle's notation.
pub fn rings(tab: BrowserTab) -> Text {
  Drummer.all.map(drummer => ring(tab, drummer)).join("-").replace("!", "x").replace("o", ".")
}
