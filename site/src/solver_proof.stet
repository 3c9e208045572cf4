part of solver

// Why the search misses nothing. Each round explores every circle that the last one found, so after
// `depth` rounds it has seen wherever that many passes can lead.

spec fn has_all_within(seen: Set<Circle>, start: Circle, habits: Habits, depth: Int) -> Bool {
  every route: List<Drummer> {
    if route.size <= depth { seen.has(passing.followed(start, habits, route)) }
  }
}

// Each trail takes `depth` passes, and ends where it says.
spec fn are_true(trails: [Trail], start: Circle, habits: Habits, depth: Int) -> Bool {
  every trail in trails {
    trail.givers.size == depth and passing.followed(start, habits, trail.givers) == trail.end
  }
}

spec fn is_explored(seen: Set<Circle>, circle: Circle, habits: Habits) -> Bool {
  every giver: Drummer { seen.has(passing.after_pass(circle, habits, giver)) }
}

spec fn ends_one_of(trails: [Trail], circle: Circle) -> Bool {
  any trail in trails { trail.end == circle }
}

// Only the ends of these trails remain to be explored.
spec fn is_frontier(trails: [Trail], seen: Set<Circle>, habits: Habits) -> Bool {
  every circle: Circle {
    if seen.has(circle) {
      is_explored(seen, circle, habits) or ends_one_of(trails, circle)
    }
  }
}

spec fn has_grown_by(seen: Set<Circle>, earlier: Set<Circle>, trails: [Trail]) -> Bool {
  every circle: Circle {
    seen.has(circle) == (earlier.has(circle) or ends_one_of(trails, circle))
  }
}

proof fn goes_one_farther(
  earlier: Set<Circle>,
  seen: Set<Circle>,
  start: Circle,
  habits: Habits,
  depth: Size,
) {
  require has_all_within(earlier, start, habits, depth)
  require every circle: Circle {
    if earlier.has(circle) { seen.has(circle) and is_explored(seen, circle, habits) }
  }

  claim has_all_within(seen, start, habits, depth + 1)
}

// What's left of a shortest route, after its first pass, is a shortest route too.
pub proof fn rest_is_shortest(start: Circle, target: Circle, habits: Habits, route: [Drummer]) {
  require route.size > 0 and passing.followed(start, habits, route) == target
  require needs_at_least(start, target, habits, route.size)

  spec next = passing.after_pass(start, habits, route[0])
  claim is_par(next, target, habits, route.size - 1)

  begins_with(start, habits, route[0], route[1..])

  // The rest of the route gets there.
  prove [route[0]] + route[1..] == route

  // Nothing shorter does.
  saves_one_at_most(start, target, habits, route[0], route.size - 1)
}

// No pass brings the target more than one pass nearer.
pub proof fn saves_one_at_most(
  start: Circle,
  target: Circle,
  habits: Habits,
  giver: Drummer,
  passes: Size,
) {
  require needs_at_least(start, target, habits, passes + 1) and passes <= Size.max_items()

  spec next = passing.after_pass(start, habits, giver)
  claim needs_at_least(next, target, habits, passes)

  // A shorter way from `next` would make a shorter way from `start`.
  prove every rest: List<Drummer> {
    if rest.size < passes { passing.followed(next, habits, rest) != target }
  } by {
    begins_with(start, habits, giver, rest)
  }
}

// A pass to a circle whose par is known adds one to it, unless there's a shorter way.
pub proof fn adds_one(start: Circle, next: Circle, target: Circle, habits: Habits, par: Size) {
  require any giver: Drummer { passing.after_pass(start, habits, giver) == next }
  require is_par(next, target, habits, par - 1) and needs_at_least(start, target, habits, par)
  require par <= Size.max_items()
  claim is_par(start, target, habits, par)

  prove every giver: Drummer {
    every rest: List<Drummer> {
      if passing.after_pass(start, habits, giver) == next
          and rest.size == par - 1
          and passing.followed(next, habits, rest) == target {
        is_par(start, target, habits, par)
      }
    }
  } by {
    begins_with(start, habits, giver, rest)
  }
}

proof fn begins_with(start: Circle, habits: Habits, giver: Drummer, rest: [Drummer]) {
  claim passing.followed(start, habits, [giver] + rest)
    == passing.followed(passing.after_pass(start, habits, giver), habits, rest)

  if rest.size > 0 { begins_with(start, habits, giver, rest[..rest.size - 1]) }
}
