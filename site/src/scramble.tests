import ./habits { usual_habits }
import ./helpers { circle_of, habits_of, notation_of }
import ./levels
import ./pattern { Steps }

// It's 0 if the groove can't be scrambled.
fn par_of(target: Circle, passes: Par, seed: Int = 0, habits: Habits = usual_habits) -> Int {
  puzzle_for(target, habits, 100, passes, seed)?.par else 0
}

// The drummers whose bits are set play `part`, and the others rest.
fn played_by(drummers: Int, part: Str) -> Circle {
  rest = ".".repeat(part.size)
  rows = Drummer.all.map(it => if (drummers >> it.seat()) & 1 == 1 { Text(part) } else { rest })
  circle_of(rows.join("-"))
}

test "a scrambled level needs just the passes that were asked for" {
  passes = each(3, 4, 5, 7)
  puzzle = each(levels.all).puzzle
  expect par_of(puzzle.target, passes, each(0..3), puzzle.habits) == passes
}

test "a sparse groove isn't left at a dead end, and its scrambles differ" {
  target = circle_of("x...x...-..x...x.-........-........-........-........")
  puzzles = List.filled_by(20, seed => puzzle_for(target, usual_habits, 100, 7, seed))
  expect puzzles.all(puzzle => puzzle?.par == 7)
  expect Set.of(puzzles.map(puzzle => puzzle?.start)).size >= 10
}

// A part that repeats within the bar leaves the fewest grooves to choose from.
test "any two or more drummers who play one short figure can be scrambled to the limit" {
  (steps, figure) = (each(8, 12, 16), each("x", "x.", "x..."))
  for drummers in 1..64 {
    if drummers.count_ones() < 2 { continue }
    expect par_of(played_by(drummers, figure.repeat(steps / figure.size)), 7) == 7
  }
}

test "any groove in which two drummers play can be scrambled" (marks: [[Bool; 2]; 6], seed: Int) {
  rows = marks.map(row => row.map(is_hit => if is_hit { "x..." } else { "...." }).join(""))
  if rows.count(row => row.has('x')) >= 2 {
    passes = each(2, 7)
    expect par_of(circle_of(rows.join("-")), passes, seed) == passes
  }
}

// Only a full lap ends in a solo, and that leaves its giver with an even number of hits.
test "a solo can be scrambled if it has an even number of hits" (
  marks: [Bool; 16],
  soloist: Drummer,
) {
  part = notation_of(marks[..each(8, 12, 16)])
  hits = part.bytes.count(mark => mark == 'x')
  expected = if hits > 0 and hits % 2 == 0 { 3 } else { 0 }
  expect par_of(played_by(1 << soloist.seat(), part), 3) == expected
}

test "a solo is as hard as was asked for, even if it repeats within the bar" {
  (steps, passes) = (each(8, 12, 16), each(5, 7))
  part = each("x", "x...", "xx..", "xxx.").repeat(16)[..steps]
  if part.bytes.count(mark => mark == 'x') % 2 == 0 {
    for seat in 0..6 { expect par_of(played_by(1 << seat, part), passes) == passes }
  }
}

// Every circle of a short bar, with the circles from which one pass leads to it. This only runs
// passes forward.
fn ways_in(steps: Steps, habits: Habits) -> Map<Circle, List<Circle>> {
  var ways = Map<Circle, List<Circle>>()
  for bits in 0..1 << (6 * steps) {
    marks = List.filled_by(6 * steps, at => (bits >> at) & 1 == 1)
    circle = circle_of(marks.chunks(steps).map(row => notation_of(row)).join("-"))
    for giver in Drummer.all {
      ways.get_or_insert(passing.after_pass(circle, habits, giver), []).push(circle)
    }
  }

  ways
}

// The highest par of any start, up to 7.
fn farthest(target: Circle, ways: Map<Circle, List<Circle>>) -> Int {
  var within = Set.of([target])
  for par in 0..7 {
    nearer = copy within
    for circle in nearer {
      for earlier in ways.get(circle) else [] { within.add(earlier) }
    }

    if within.size == nearer.size { return par }
  }

  7
}

fn outcome_of(target: Circle, habits: Habits, passes: Par) -> Text {
  match attempt(target, habits, 100, passes, 0) {
    :made(puzzle) => "par {puzzle.par}"
    :too_hard => "too hard"
    :impossible => "impossible"
  }
}

test "a scramble is refused just when no start is that far, and the advice is sound" {
  set_time_limit(120s)
  (steps, habits) = (each(1, 2), each(usual_habits, habits_of([0; 6])))
  ways = ways_in(steps, habits)
  for drummers in 1..64 {
    for part in ["xx"[..steps], "x."[..steps]] {
      target = played_by(drummers, part)
      most = farthest(target, ways)
      for passes in [3, 5, 7] {
        refusal = if most >= 3 { "too hard" } else { "impossible" }
        expect outcome_of(target, habits, passes)
          == if most >= passes { "par {passes}" } else { refusal }
      }
    }
  }
}

test "drummers who are all on time can be only so far from a groove" {
  (duet, habits) = (played_by(0b11, "x......."), habits_of([0; 6]))
  expect [5, 6, 7].map(passes => outcome_of(duet, habits, passes)) == ["par 5", "par 6", "too hard"]
}

test "which solos can be scrambled depends on the lap" {
  (habits, passes) = (habits_of([2; 6]), each(3, 5, 7))
  expect outcome_of(played_by(1, "x...x..."), habits, passes) == "par {passes}"
  expect outcome_of(played_by(1, "xx......"), habits, passes) == "impossible"
}

test "whatever a lap leaves can be scrambled to the limit" (marks: [Bool; 16], habits: Habits) {
  sent =
    Pattern.parse(notation_of(marks[..each(3, 8, 12, 13, 16)])) else panic("that isn't a pattern")
  home = sent.merged(sent.delayed(habits.by_seat.sum()))
  expect par_of(played_by(1, home.notation()), 7, 0, habits) == if home.is_silent() { 0 } else { 7 }
}

test "any pass that changes something can be taken back" (
  marks: [[Bool; 16]; 6],
  giver: Drummer,
  drawn: Habits,
) {
  habits = each(usual_habits, drawn)
  steps = each(1, 2, 8, 12, 16)
  var circle = circle_of(marks.map(row => notation_of(row[..steps])).join("-"))

  // Drawn parts would hardly ever line up for a long pass.
  var sent = circle.part(giver)
  for far in 1..=each(0..6) {
    sent = sent.delayed(habits.of(giver.ahead(far)))
    circle = circle.with_part(giver.ahead(far), sent)
  }

  after = passing.after_pass(circle, habits, giver)
  if after != circle { expect before_pass(after, habits, giver).has(circle) }
}

test "silence can't be scrambled" {
  habits = each(usual_habits, habits_of([0, 0, 0, 0, 0, 8]))
  expect outcome_of(Circle.silence(8), habits, each(3, 5, 7)) == "impossible"
}
