import ./habits { Habit }
import ./helpers { circle_of, habits_of, notation_of }
import ./levels
import ./scramble

test "a puzzle reads back from its link, with its par" {
  puzzle = each(levels.all).puzzle
  expect decode(encode(puzzle)) == puzzle
}

test "any scrambled jam reads back from its link" (
  marks: [[Bool; 16]; 6],
  habits: Habits,
  tempo: Tempo,
  seed: Int,
) {
  steps = each(8, 12, 16)
  rows = marks.map(row => notation_of(row[..steps]))
  if scramble.puzzle_for(circle_of(rows.join("-")), habits, tempo, 3, seed) is some(puzzle) {
    expect decode(encode(puzzle)) == puzzle
  }
}

test "a link that's damaged, already solved or impossible is refused" {
  expect decode("xo-oo-oo-oo-oo-oo_xo-xo-oo-oo-oo-oo_100")?.par == 1
  refused = [
    "",
    "xo-oo-oo-oo-oo-oo_xo-xo-oo-oo",
    "xo-oo-oo-oo-oo-oo_xo-xo-oo-oo-oo-oo_0",
    "xo-oo-oo-oo-oo-oo_x-x-o-o-o-o_100",
    "xo-oo-oo-oo-oo-oo_xo-oo-oo-oo-oo-oo_100",
    "oo-oo-oo-oo-oo-oo_xo-xo-oo-oo-oo-oo_100",
  ]
  for code in refused { expect decode(code) is none }
}

// Whatever the habits, one pass from Ada solves this.
const drone = "xx-oo-oo-oo-oo-oo_xx-xx-oo-oo-oo-oo_100"

test "a link carries any habits, from Ada to Finn" (by_seat: [Habit; 6]) {
  [a, b, c, d, e, f] = by_seat
  code = "{drone}_{a}-{b}-{c}-{d}-{e}-{f}"
  puzzle = decode(code) else panic("the link is sound")
  expect puzzle.habits == habits_of(by_seat)
  expect encode(puzzle) == if by_seat == [1, 2, 1, 3, 2, 4] { Text(drone) } else { code }
}

test "a link has the usual habits if it gives none, and then leaves them off" {
  puzzle = decode(drone + each("", "_1-2-1-3-2-4")) else panic("the link is sound")
  expect puzzle.habits == habits_of([1, 2, 1, 3, 2, 4]) and encode(puzzle) == drone
}

test "a fourth part that isn't six numbers from 0 to 15 breaks a link" {
  endings = [
    "_",
    "_1-4-1-3-2",
    "_1-4-1-3-2-",
    "_1-4-1-3-2-4-0",
    "_1-16-1-3-2-4",
    "_1-x-1-3-2-4",
    "_1-o-1-3-2-4",
    "_1-+4-1-3-2-4",
    "_1--4-1-3-2",
    "_1-18446744073709551620-1-3-2-4",
    "_1-4-1-3-2-4_",
    "_1-4-1-3-2-4_1-4-1-3-2-4",
  ]
  for ending in endings { expect decode(drone + ending) is none }
}
