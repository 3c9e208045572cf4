import ./habits { usual_habits }
import ./helpers { circle_of, habits_of }

// Bo and Finn are locked, and Finn is silent.
fn sample() -> Draft {
  locks = no_locks.toggled(:bo).toggled(:finn)
  Draft {
    original: circle_of("x.-.x-xx-..-x.-.."),
    steps: 2,
    habits: usual_habits,
    locks,
    tempo: 77,
  }
}

test "a change to the unlocked parts and the habits is made" {
  (groove, habits) = (circle_of("..-.x-.x-xx-x.-.."), habits_of([0; 6]))
  expect sample().rewritten(groove, habits)
    == Draft { original: groove, steps: 2, habits, locks: sample().locks, tempo: 77 }
}

test "a change is stopped by just the locks whose parts it would change" {
  expect sample().rewritten(circle_of("..-xx-xx-..-x.-.."), usual_habits) fails Locked {
    drummers: [:bo],
  }

  expect sample().rewritten(sample().groove().resized(4), usual_habits) fails Locked {
    drummers: [:bo, :finn],
  }
}

test "the unlocked parts are filled from a groove in the same meter" {
  expect sample().filled_from(Circle.silence(2)).notation() == "..-.x-..-..-..-.."
  expect sample().filled_from(circle_of(".x-x.-..-xx-xx-xx")).notation() == ".x-.x-..-xx-xx-.."
  expect sample().filled_from(Circle.silence(3)) == Circle.silence(3)
}
