import ./helpers { circle_of }

const sparse = Score { groove: circle_of("x...-..x.-....-....-....-....") }
const changed = Score { groove: circle_of("x...-...x-....-....-....-x...") }

fn written(cue: Cue) -> Text {
  "{cue.from}: " + cue.strikes.map(strike => "{strike.drummer.label} {strike.tick}").join(", ")
}

test "each cue carries on from the last" {
  var conductor = Conductor(sparse)
  expect written(conductor.cue(sparse, 0, 3)) == "0: Ada 0, Bo 2"
  expect written(conductor.cue(sparse, 1, 3)) == "3: "
  expect written(conductor.cue(sparse, 2, 7)) == "3: Ada 4, Bo 6"
}

test "a change replaces all that hasn't yet sounded" {
  var conductor = Conductor(sparse)
  _ = conductor.cue(sparse, 0, 7)
  expect written(conductor.cue(changed, 2, 7)) == "2: Bo 3, Ada 4, Finn 4"
}

test "strikes that were missed aren't played in a burst" {
  var conductor = Conductor(sparse)
  expect written(conductor.cue(sparse, 400, 402)) == "400: Ada 400"
}

test "a prelude changes and ends on bar lines" {
  score = Score { ..sparse, prelude: [sparse.groove, changed.groove] }
  var conductor = Conductor(score)
  expect written(conductor.cue(score, 1, 11)) == "1: Bo 2, Ada 4, Finn 4, Bo 7, Ada 8, Bo 10"
}
