part of scramble

// Why the search misses no start. It finds every circle that a pass could have come from, and each
// pass of a shortest route lowers the par by just one.

pub spec fn has_start(target: Circle, habits: Habits, passes: Int) -> Bool {
  any start: Circle { solver.is_par(start, target, habits, passes) }
}

// One can walk back from this circle to a par of `passes`, and get farther away with each pass.
spec fn leads_back(target: Circle, habits: Habits, passes: Int, circle: Circle, par: Int) -> Bool {
  if par >= passes { return true }
  any earlier: Circle {
    any giver: Drummer {
      passing.after_pass(earlier, habits, giver) == circle
        and solver.needs_at_least(earlier, target, habits, par + 1)
        and leads_back(target, habits, passes, earlier, par + 1)
    }
  }
}

proof fn any_start_is_behind(target: Circle, habits: Habits, passes: Par) {
  claim if has_start(target, habits, passes) { leads_back(target, habits, passes, target, 0) }

  prove every start: Circle {
    every route: List<Drummer> {
      if solver.needs_at_least(start, target, habits, passes) and route.size == passes {
        leads_back(target, habits, passes, passing.followed(start, habits, route), 0)
      }
    }
  } by {
    route_leads_back(start, target, habits, passes, route)
  }
}

proof fn route_leads_back(
  start: Circle,
  target: Circle,
  habits: Habits,
  passes: Par,
  route: [Drummer],
) {
  require solver.needs_at_least(start, target, habits, passes) and route.size <= passes

  spec end = passing.followed(start, habits, route)
  claim solver.needs_at_least(end, target, habits, passes - route.size)
  claim leads_back(target, habits, passes, end, passes - route.size)

  if route.size > 0 {
    route_leads_back(start, target, habits, passes, route[..route.size - 1])
    spec earlier = passing.followed(start, habits, route[..route.size - 1])
    solver.saves_one_at_most(earlier, target, habits, route[route.size - 1], passes - route.size)
  }
}

// The rest shows that before_pass misses no circle.

spec fn are_silent_before(circle: Circle, giver: Drummer, far: Int) -> Bool {
  every near in 1..far { circle.part(giver.ahead(near)).is_silent() }
}

// Up to this many legs have been merged again, as far as the first drummer who's playing.
spec fn is_taken_back(
  earlier: Circle,
  circle: Circle,
  habits: Habits,
  giver: Drummer,
  sent: Pattern,
  legs: Int,
) -> Bool {
  earlier.steps == circle.steps and sent.steps == circle.steps and every far in 1..=6 {
    own = circle.part(giver.ahead(far))
    earlier.part(giver.ahead(far))
      == if far <= legs and are_silent_before(circle, giver, far) {
        own.merged(passing.carried(sent, habits, giver, far))
      } else {
        own
      }
  }
}

// A pass that has hits to hand on leaves silence just where it has been through.
proof fn leaves_a_trail(earlier: Circle, habits: Habits, giver: Drummer, far: Int) {
  require 1 <= far <= 6 and not earlier.part(giver).is_silent()

  spec circle = passing.after_pass(earlier, habits, giver)
  claim not passing.carried(earlier.part(giver), habits, giver, far).is_silent()
  claim are_silent_before(circle, giver, far) == passing.reaches(earlier, habits, giver, far)

  if far > 1 { leaves_a_trail(earlier, habits, giver, far - 1) }
}

proof fn needs_hits(earlier: Circle, habits: Habits, giver: Drummer) {
  claim if earlier.part(giver).is_silent() { passing.after_pass(earlier, habits, giver) == earlier }

  spec circle = passing.after_pass(earlier, habits, giver)
  if earlier.part(giver).is_silent() {
    prove passing.carried(earlier.part(giver), habits, giver, 1).is_silent()
    prove every far in 1..=6 {
      circle.part(giver.ahead(far)) == earlier.part(giver.ahead(far))
    }
  }
}

proof fn are_same(one: Circle, other: Circle, giver: Drummer) {
  require every far in 1..=6 { one.part(giver.ahead(far)) == other.part(giver.ahead(far)) }
  claim one == other
}

// Given the pattern that was sent, a pass can be taken back.
proof fn comes_back(earlier: Circle, habits: Habits, giver: Drummer) {
  spec circle = passing.after_pass(earlier, habits, giver)
  claim if earlier != circle {
    taken_back(circle, habits, giver, earlier.part(giver)) == earlier
  }

  needs_hits(earlier, habits, giver)
  if earlier != circle {
    spec found = taken_back(circle, habits, giver, earlier.part(giver))
    prove every far in 1..=6 {
      found.part(giver.ahead(far)) == earlier.part(giver.ahead(far))
    } by {
      leaves_a_trail(earlier, habits, giver, far)
    }

    are_same(found, earlier, giver)
  }
}

// The giver still plays what was sent, unless it went a full lap, and then they play alone.
proof fn is_guessed(earlier: Circle, habits: Habits, giver: Drummer) {
  spec circle = passing.after_pass(earlier, habits, giver)
  spec sent = earlier.part(giver)
  spec is_lap = every other: Drummer { other == giver or circle.part(other).is_silent() }
  claim if earlier != circle {
    circle.part(giver)
      == if is_lap { sent.merged(sent.delayed(habits.by_seat.sum())) } else { sent }
  }

  needs_hits(earlier, habits, giver)
  if earlier != circle {
    prove every drummer: Drummer {
      drummer == giver.ahead((drummer.seat() - giver.seat() + 5) % 6 + 1)
    }

    // The others are all silent just if the pass went through all five.
    prove is_lap == are_silent_before(circle, giver, 6)
    leaves_a_trail(earlier, habits, giver, 6)
    adds_habits(sent, habits, giver, 6)
    prove delay_to(habits, giver, 6) == habits.by_seat.sum()
  }
}

spec fn delay_to(habits: Habits, giver: Drummer, far: Int) -> Int {
  claim 0 <= result <= 15 * max(far, 0)

  if far <= 0 {
    0
  } else {
    delay_to(habits, giver, far - 1) + habits.of(giver.ahead(far))
  }
}

proof fn adds_habits(sent: Pattern, habits: Habits, giver: Drummer, far: Int) {
  require 1 <= far <= 6
  claim passing.carried(sent, habits, giver, far) == sent.delayed(delay_to(habits, giver, far))

  if far > 1 {
    adds_habits(sent, habits, giver, far - 1)
    pattern.delays_add_up(
      sent,
      u8(delay_to(habits, giver, far - 1)),
      u8(habits.of(giver.ahead(far))),
    )
  }
}
