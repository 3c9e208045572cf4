import ./habits { usual_habits }
import ./helpers { circle_of }

const start = circle_of("x...x...-........-x.x.x.x.-...x..xx-x..x..x.-x.......")

test "a circle that's at its target needs no passes" {
  expect shortest_route(start, start, usual_habits, 0) == some(List<Drummer>())
}

test "the order of the passes is found, within the limit and not beyond it" {
  target = passing.after_passes(start, usual_habits, [:ada, :bo, :cleo])
  expect shortest_route(start, target, usual_habits, 3) == [:ada, :bo, :cleo]
  expect shortest_route(start, target, usual_habits, 2) is none
}

test "nothing comes of silence" {
  expect shortest_route(Circle.silence(8), start, usual_habits, 8) is none
}

fn can_reach(from: Circle, target: Circle, habits: Habits, passes: Int) -> Bool {
  if passes < 0 { return false }
  from == target
    or Drummer.all.any(
      giver => can_reach(passing.after_pass(from, habits, giver), target, habits, passes - 1)
    )
}

test "trying every order of passes finds no shorter route" (givers: [Drummer; 4], drawn: Habits) {
  habits = each(usual_habits, drawn)
  from = each(start, circle_of("x.-x.-.x-x.-xx-.."))
  target = passing.after_passes(from, habits, givers)
  route = shortest_route(from, target, habits, 4) else panic("there is a route")
  expect passing.after_passes(from, habits, route) == target
  expect not can_reach(from, target, habits, route.size - 1)
}
