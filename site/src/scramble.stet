// Makes a puzzle out of any groove, by running passes backward from it.
import random
import ./circle { Circle }
import ./drummer { Drummer, drummer_count }
import ./passing { Hop }
import ./solver

// Finds a start that's `passes` from the target, or as far as this walk can get. It's none if
// there's no way to begin.
pub fn start_for(target: Circle, passes: Size, seed: Int) -> Circle? {
  // Nobody is handed a puzzle that can't be solved.
  claim if result is some(start) { can_reach(start, target) }

  var rng = random.new(seed)
  var farthest: Circle? = none
  for distance in 1..=passes {
    givers = rng.sample(Drummer.all, drummer_count)
    farthest = step_back(farthest else target, target, distance, givers) else break
  }

  farthest
}

spec fn can_reach(start: Circle, target: Circle) -> Bool {
  any route: List<Drummer> { passing.followed(start, route) == target }
}

// The solver checks each guess, and turns down one that has a shortcut.
fn step_back(circle: Circle, target: Circle, distance: Size, givers: [Drummer]) -> Circle? {
  claim if result is some(start) { can_reach(start, target) }

  for giver in givers {
    earlier = before_pass(circle, giver)
    route = solver.shortest_route(earlier, target, distance) else continue
    if route.size == distance { return earlier }
  }

  none
}

// A guess at what was playing before `giver` passed. Anyone who's silent must have sent it on.
fn before_pass(circle: Circle, giver: Drummer) -> Circle {
  var hop = Hop { receiver: giver.ahead(1), sent: circle.part(giver), before: circle }
  while hop.own().is_silent() and hop.receiver != giver {
    hop = Hop { receiver: hop.receiver.ahead(1), sent: hop.incoming(), before: hop.after() }
  }

  hop.after()
}
