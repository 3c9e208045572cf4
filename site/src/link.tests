import ./helpers { circle_of }
import ./levels
import ./scramble

test "a puzzle reads back from its link, with its par" {
  puzzle = each(levels.all).puzzle
  expect decode(encode(puzzle.start, puzzle.target, puzzle.tempo)) == puzzle
}

test "any scrambled jam reads back from its link" (
  marks: [[Bool; 16]; 6],
  tempo: Tempo,
  seed: Int,
) {
  steps = each(8, 12, 16)
  rows = marks.map(row => row[..steps].map(is_hit => if is_hit { "x" } else { "." }).join(""))
  if scramble.puzzle_for(circle_of(rows.join("-")), tempo, 3, seed) is some(puzzle) {
    expect decode(encode(puzzle.start, puzzle.target, tempo)) == puzzle
  }
}

test "a link that's damaged, already solved or impossible is refused" {
  expect decode("xo-oo-oo-oo-oo-oo_xo-xo-oo-oo-oo-oo_100")?.par == 1
  refused = [
    "",
    "xo-oo-oo-oo-oo-oo_xo-xo-oo-oo",
    "xo-oo-oo-oo-oo-oo_xo-xo-oo-oo-oo-oo_0",
    "xo-oo-oo-oo-oo-oo_x-x-o-o-o-o_100",
    "xo-oo-oo-oo-oo-oo_xo-oo-oo-oo-oo-oo_100",
    "oo-oo-oo-oo-oo-oo_xo-xo-oo-oo-oo-oo_100",
  ]
  for code in refused { expect decode(code) is none }
}
