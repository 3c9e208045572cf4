import ./solver

test "each level can be solved in par, and in no fewer passes" {
  level = each(all)
  route = solver.shortest_route(level.puzzle.start, level.puzzle.target, level.puzzle.par)
  expect route?.size == level.puzzle.par
}

test "no two levels share an id" {
  for position, level in all { expect position_of(level.id) == position }
}
