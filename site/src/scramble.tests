import ./helpers { circle_of }
import ./levels

// It's 0 if the groove can't be scrambled.
fn par_of(target: Circle, passes: Size, seed: Int = 0) -> Int {
  puzzle_for(target, 100, passes, seed)?.par else 0
}

fn written(marks: [Bool]) -> Text {
  marks.map(is_hit => if is_hit { "x" } else { "." }).join("")
}

// The drummers whose bits are set play `part`, and the others rest.
fn played_by(drummers: Int, part: Str) -> Circle {
  rest = ".".repeat(part.size)
  rows = Drummer.all.map(it => if (drummers >> it.seat()) & 1 == 1 { Text(part) } else { rest })
  circle_of(rows.join("-"))
}

test "a scrambled level needs just the passes that were asked for" {
  passes = each(3, 4, 5, 7)
  expect par_of(each(levels.all).puzzle.target, passes, each(0..3)) == passes
}

test "a sparse groove isn't left at a dead end, and its scrambles differ" {
  target = circle_of("x...x...-..x...x.-........-........-........-........")
  puzzles = List.filled_by(20, seed => puzzle_for(target, 100, 7, seed))
  expect puzzles.all(puzzle => puzzle?.par == 7)
  expect Set.of(puzzles.map(puzzle => puzzle?.start)).size >= 10
}

// A part that repeats within the bar leaves the fewest grooves to choose from.
test "any two or more drummers who play one short figure can be scrambled to the limit" {
  (steps, figure) = (each(8, 12, 16), each("x", "x.", "x..."))
  for drummers in 1..64 {
    if drummers.count_ones() < 2 { continue }
    expect par_of(played_by(drummers, figure.repeat(steps / figure.size)), 7) == 7
  }
}

test "any groove in which two drummers play can be scrambled" (marks: [[Bool; 2]; 6], seed: Int) {
  rows = marks.map(row => row.map(is_hit => if is_hit { "x..." } else { "...." }).join(""))
  if rows.count(row => row.has('x')) >= 2 {
    passes = each(2, 7)
    expect par_of(circle_of(rows.join("-")), passes, seed) == passes
  }
}

// Only a full lap ends in a solo, and that leaves its giver with an even number of hits.
test "a solo can be scrambled if it has an even number of hits" (
  marks: [Bool; 16],
  soloist: Drummer,
) {
  part = written(marks[..each(8, 12, 16)])
  hits = part.bytes.count(mark => mark == 'x')
  expected = if hits > 0 and hits % 2 == 0 { 3 } else { 0 }
  expect par_of(played_by(1 << soloist.seat(), part), 3) == expected
}

test "a solo is as hard as was asked for, even if it repeats within the bar" {
  (steps, passes) = (each(8, 12, 16), each(5, 7))
  part = each("x", "x...", "xx..", "xxx.").repeat(16)[..steps]
  if part.bytes.count(mark => mark == 'x') % 2 == 0 {
    for seat in 0..6 { expect par_of(played_by(1 << seat, part), passes) == passes }
  }
}

test "a groove with no start that far away gets the farthest that there is" {
  target = played_by(each(1..64), "x")
  routes = List.filled_by(
    64,
    start => solver.shortest_route(played_by(start, "x"), target, usual_habits, 7),
  )
  expect par_of(target, 7) == routes.filter_map(route => route?.size).max()
}

test "any pass that changes something can be taken back" (marks: [[Bool; 16]; 6], giver: Drummer) {
  steps = each(1, 2, 8, 12, 16)
  var circle = circle_of(marks.map(row => written(row[..steps])).join("-"))

  // Drawn parts would hardly ever line up for a long pass.
  var sent = circle.part(giver)
  for far in 1..=each(0..6) {
    sent = sent.delayed(usual_habits.of(giver.ahead(far)))
    circle = circle.with_part(giver.ahead(far), sent)
  }

  after = passing.after_pass(circle, usual_habits, giver)
  if after != circle { expect before_pass(after, giver).has(circle) }
}

test "silence can't be scrambled" { expect par_of(Circle.silence(8), 3) == 0 }
