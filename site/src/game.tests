import ./habits { usual_habits }
import ./helpers { circle_of, habits_of }

// Ada has to pass, and then Bo.
const relay = Puzzle.within(
  2,
  circle_of("x...-....-....-....-....-...."),
  circle_of("x...-..x.-...x-....-....-...."),
  usual_habits,
  100,
) else panic("it takes two passes")

fn played(givers: [Drummer]) -> Game {
  var game = Game(relay)
  for giver in givers { _ = game.pass(giver) }
  game
}

test "a game is won when every part is right, and then takes no more passes" {
  expect not played([:bo, :ada]).is_won()
  expect played([:ada, :bo]).is_won()
  expect played([:ada, :bo, :cleo]).passes == [:ada, :bo]
}

test "undo takes back the last pass, if there is one" {
  var game = played([:ada, :bo])
  game.undo()
  expect game == played([:ada])
  game.undo()
  game.undo()
  expect game == Game(relay)
}

test "the stages run from the start to the present" {
  middle = circle_of("x...-..x.-....-....-....-....")
  expect played([:ada, :bo]).stages() == [relay.start, middle, relay.target]
}

test "a hint names the next pass, unless starting over would be quicker" {
  expect played([]).hint() == :pass(:ada, 2)
  expect played([:ada]).hint() == :pass(:bo, 1)
  expect played([:ada, :ada]).hint() == :pass(:ada, 1)
  expect played([:ada, :ada, :cleo]).hint() == :too_far
}

test "par, the hint and the stages follow the puzzle's habits" {
  start = circle_of(".....x..-....x...-......x.-........-........-........")
  middle = circle_of(".....x..-....x..x-......x.-........-........-........")
  target = circle_of(".....x..-....x..x-......x.-x.......-........-........")
  expect Puzzle.within(7, start, target, usual_habits, 100)?.par == 5

  var game =
    Game(Puzzle.within(7, start, target, habits_of([2; 6]), 100) else panic("it's solvable"))
  expect game.puzzle.par == 2 and game.hint() == :pass(:ada, 2)
  for giver in [Drummer.ada, :cleo] { _ = game.pass(giver) }
  expect game.is_won() and game.stages() == [start, middle, target]
  expect game.last_legs().map(leg => leg.habit) == [2]
}

test "par earns three stars, and up to two more passes earn two" {
  expect [4, 5, 6, 7, 40].map(passes => stars(passes, 4)) == [3, 2, 2, 1, 1]
}
