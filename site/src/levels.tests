import ./solver

test "each level can be solved in par, and in no fewer passes" {
  puzzle = each(all).puzzle
  route = solver.shortest_route(puzzle.start, puzzle.target, puzzle.habits, puzzle.par)
  expect route?.size == puzzle.par
}

test "no two levels share an id" {
  for position, level in all { expect position_of(level.id) == position }
}
