import ./helpers { circle_of }
import ./levels

test "a scrambled level needs just the passes that were asked for" {
  target = each(levels.all.filter(level => level.id != "solo")).puzzle.target
  start = start_for(target, 4, each(0..3)) else panic("it wasn't scrambled")
  expect solver.shortest_route(start, target, 4)?.size == 4
}

test "any groove in which two drummers play can be scrambled" (marks: [[Bool; 2]; 6], seed: Int) {
  rows = marks.map(row => row.map(is_hit => if is_hit { "x..." } else { "...." }).join(""))
  if rows.count(row => row.has('x')) >= 2 {
    expect start_for(circle_of(rows.join("-")), 2, seed) is not none
  }
}

test "silence can't be scrambled" { expect start_for(Circle.silence(8), 3, 0) is none }
