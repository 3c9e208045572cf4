// Finds the fewest passes from one groove to another.
import ./circle { Circle }
import ./drummer { Drummer }
import ./habits { Habits }
import ./passing

part solver_proof

data Trail { givers: List<Drummer>, end: Circle }

// No order of passes gets there in fewer than this many.
pub spec fn needs_at_least(start: Circle, target: Circle, habits: Habits, passes: Int) -> Bool {
  every route: List<Drummer> {
    if route.size < passes { passing.followed(start, habits, route) != target }
  }
}

// It can be done in this many passes, and in no fewer.
pub spec fn is_par(start: Circle, target: Circle, habits: Habits, passes: Int) -> Bool {
  needs_at_least(start, target, habits, passes) and any route: List<Drummer> {
    route.size == passes and passing.followed(start, habits, route) == target
  }
}

// Searches breadth first, and returns none if it would take more than `limit` passes.
pub fn shortest_route(
  start: Circle,
  target: Circle,
  habits: Habits,
  limit: Size,
) -> List<Drummer>? {
  claim if result is some(route) { passing.followed(start, habits, route) == target }
  claim if result is some(route) {
    route.size <= limit and is_par(start, target, habits, route.size)
  }

  claim if result is none { needs_at_least(start, target, habits, limit + 1) }

  if start == target { return List<Drummer>() }
  var seen = Set.of([start])
  var trails: List<Trail> = [Trail { givers: [], end: start }]
  for depth in 0..limit {
    invariant not seen.has(target) and are_true(trails, start, habits, depth)
    invariant has_all_within(seen, start, habits, depth) and is_frontier(trails, seen, habits)

    spec earlier = seen
    var longer = List<Trail>()
    for done, trail in trails {
      invariant not seen.has(target) and are_true(longer, start, habits, depth + 1)
      invariant has_grown_by(seen, earlier, longer)
      invariant every i in 0..done { is_explored(seen, trails[i].end, habits) }

      for tried, giver in Drummer.all {
        invariant not seen.has(target) and are_true(longer, start, habits, depth + 1)
        invariant has_grown_by(seen, earlier, longer)
        invariant every i in 0..done { is_explored(seen, trails[i].end, habits) }
        invariant every other: Drummer {
          if other.seat() < tried { seen.has(passing.after_pass(trail.end, habits, other)) }
        }

        end = passing.after_pass(trail.end, habits, giver)
        if seen.has(end) { continue }
        seen.add(end)
        givers = trail.givers + [giver]
        if end == target { return givers }
        longer.push(Trail { givers, end })
      }
    }

    proof goes_one_farther(earlier, seen, start, habits, depth)
    trails = longer
  }

  none
}
