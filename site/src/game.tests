import ./helpers { circle_of }

// Ada has to pass, and then Bo.
const relay = Puzzle.within(
  2,
  circle_of("x...-....-....-....-....-...."),
  circle_of("x...-..x.-...x-....-....-...."),
  100,
) else panic("it takes two passes")

fn played(givers: [Drummer]) -> Game {
  var game = Game(relay)
  for giver in givers { _ = game.pass(giver) }
  game
}

test "a game is won when every part is right, and then takes no more passes" {
  expect not played([:bo, :ada]).is_won()
  expect played([:ada, :bo]).is_won()
  expect played([:ada, :bo, :cleo]).passes == [:ada, :bo]
}

test "undo takes back the last pass, if there is one" {
  var game = played([:ada, :bo])
  game.undo()
  expect game == played([:ada])
  game.undo()
  game.undo()
  expect game == Game(relay)
}

test "the stages run from the start to the present" {
  middle = circle_of("x...-..x.-....-....-....-....")
  expect played([:ada, :bo]).stages() == [relay.start, middle, relay.target]
}

test "a hint names the next pass, unless starting over would be quicker" {
  expect played([]).hint() == :pass(:ada, 2)
  expect played([:ada]).hint() == :pass(:bo, 1)
  expect played([:ada, :ada]).hint() == :pass(:ada, 1)
  expect played([:ada, :ada, :cleo]).hint() == :too_far
}

test "par earns three stars, and up to two more passes earn two" {
  expect [4, 5, 6, 7, 40].map(passes => stars(passes, 4)) == [3, 2, 2, 1, 1]
}
