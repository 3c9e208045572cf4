import ./habits { Habits, usual_habits }
import ./helpers { circle_of, habits_of }

fn from_ada(notation: Str, habits: Habits = usual_habits) -> Text {
  describe(passing.legs(circle_of(notation), habits, :ada))
}

test "the hits that are gained and lost are counted" {
  expect from_ada("x...-....-....-....-....-....") == "Bo takes it 2 steps late, and gains 1 hit."
  expect from_ada("xx..-x.xx-....-....-....-....") == "Bo takes it 2 steps late, and loses 2 hits."
  expect from_ada("xxx.-.x.x-....-....-....-....")
    == "Bo takes it 2 steps late, and gains 2 hits but loses 1."
  expect from_ada("....-.x.x-....-....-....-....")
    == "There are no hits to hand on, so nothing changes."
}

test "everyone who falls silent is named" {
  expect from_ada("x.-x.-..-..-..-..")
    == "Bo falls silent and sends it on. Cleo takes it 1 step late, and gains 1 hit."
  expect from_ada("x-x-x-x-x-x")
    == "Bo, Cleo, Dev, Esi and Finn fall silent and send it on. Ada falls silent. That's a full lap."
}

test "everyone whose lock is in the way is named" {
  expect refusal([:finn]) == "Finn is locked, so nothing has changed."
  expect refusal([:ada, :bo, :dev]) == "Ada, Bo and Dev are locked, so nothing has changed."
}

test "a habit of 0 is on time, and a long one isn't shortened to the bar" {
  solo = "x...-....-....-....-....-...."
  expect from_ada(solo, habits: habits_of([0; 6])) == "Bo takes it on time, and gains 1 hit."
  expect from_ada(solo, habits: habits_of([12; 6])) == "Bo takes it 12 steps late, and gains 1 hit."
}
