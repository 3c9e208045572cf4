import ./drummer { Drummer }
import ./passing
import ./solver

test "each level can be solved in par, and in no fewer passes" {
  puzzle = each(all).puzzle
  route = solver.shortest_route(puzzle.start, puzzle.target, puzzle.habits, puzzle.par)
  expect route?.size == puzzle.par
}

test "no two levels share an id" {
  for position, level in all { expect position_of(level.id) == position }
}

const later_puzzles = all[15..].map(level => level.puzzle)

fn fits_par(it: Puzzle, habits: Habits) -> Bool {
  solver.shortest_route(it.start, it.target, habits, it.par) is not none
}

test "the first fifteen levels have the usual habits, and the other nine each have their own" {
  expect all[..15].all(level => level.puzzle.habits == usual_habits)
  expect Set.of(later_puzzles.map(it => it.habits)).size == 9
  expect later_puzzles.map(it => it.target.steps) == [8, 8, 8, 12, 12, 12, 16, 16, 16]
  expect later_puzzles.map(it => it.par) == [2, 3, 4, 4, 5, 5, 5, 6, 7]
  expect not later_puzzles.any(it => fits_par(it, usual_habits))
}

test "One Drop can be solved in par only while Bo is on time" {
  one_drop = find("one-drop")?.puzzle else panic("it's a level")
  expect one_drop.habits.of(:bo) == 0
  expect not fits_par(one_drop, one_drop.habits.with_habit(:bo, each(1..8)))
}

fn is_solved_without_lap(it: Puzzle, from: Circle, passes: Int) -> Bool {
  from == it.target
    or passes > 0
      and Drummer.all.any(
        giver => passing.legs(from, it.habits, giver).size < 6
          and is_solved_without_lap(it, passing.after_pass(from, it.habits, giver), passes - 1)
      )
}

test "Clapping Music can't be solved in par without a full lap, as Seguiriya can" {
  (id, expected) = each(("clapping", false), ("seguiriya", true))
  it = find(id)?.puzzle else panic("it's a level")
  expect is_solved_without_lap(it, it.start, it.par) == expected
}
