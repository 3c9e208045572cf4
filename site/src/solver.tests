import ./helpers { circle_of }

const start = circle_of("x...x...-........-x.x.x.x.-...x..xx-x..x..x.-x.......")

test "a circle that's at its target needs no passes" {
  expect shortest_route(start, start, 0) == some(List<Drummer>())
}

test "the order of the passes is found, within the limit and not beyond it" {
  target = passing.after_passes(start, [:ada, :bo, :cleo])
  expect shortest_route(start, target, 3) == [:ada, :bo, :cleo]
  expect shortest_route(start, target, 2) is none
}

test "nothing comes of silence" { expect shortest_route(Circle.silence(8), start, 8) is none }

fn can_reach(from: Circle, target: Circle, passes: Int) -> Bool {
  if passes < 0 { return false }
  from == target
    or Drummer.all.any(giver => can_reach(passing.after_pass(from, giver), target, passes - 1))
}

test "trying every order of passes finds no shorter route" (givers: [Drummer; 4]) {
  from = each(start, circle_of("x.-x.-.x-x.-xx-.."))
  target = passing.after_passes(from, givers)
  route = shortest_route(from, target, 4) else panic("there is a route")
  expect passing.after_passes(from, route) == target
  expect not can_reach(from, target, route.size - 1)
}
