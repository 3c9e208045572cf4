// The game's one move, in which a drummer's pattern is handed on round the circle.
import ./circle { Circle }
import ./drummer { Drummer, drummer_count }
import ./habits { Habit, Habits }
import ./pattern { Pattern }

// One leg of a pass. The receiver is handed `sent`, while the circle is playing `before`. It keeps
// the habit that they had as the pass set off.
pub data Leg { receiver: Drummer, habit: Habit, sent: Pattern, before: Circle }
  where sent.steps == before.steps

fn leg_to(receiver: Drummer, habits: Habits, sent: Pattern, before: Circle) -> Leg {
  require sent.steps == before.steps

  Leg { receiver, habit: habits.of(receiver), sent, before }
}

// The pattern as the receiver takes it up.
pub fn Leg.incoming(self) -> Pattern { @sent.delayed(@habit) }

pub fn Leg.own(self) -> Pattern { @before.part(@receiver) }

pub fn Leg.after(self) -> Circle {
  claim result.steps == @before.steps
  claim result.part(@receiver) == @before.part(@receiver).merged(@sent.delayed(@habit))
  claim every other: Drummer {
    other == @receiver or result.part(other) == @before.part(other)
  }

  @before.with_part(@receiver, @own().merged(@incoming()))
}

// Someone who was resting already hasn't been silenced.
pub fn Leg.silences(self) -> Bool {
  claim result == (not @before.part(@receiver).is_silent() and @after().part(@receiver).is_silent())

  not @own().is_silent() and @own() == @incoming()
}

// The legs of the pass that `giver` makes. The sixth, if it gets that far, brings it home.
pub fn legs(circle: Circle, habits: Habits, giver: Drummer) -> List<Leg> {
  // It goes from seat to seat, and never exceeds one lap.
  claim 1 <= result.size <= 6
  claim every i in 0..result.size { result[i].receiver == giver.ahead(i + 1) }
  claim every leg in result { leg.habit == habits.of(leg.receiver) }
  claim result[0].sent == circle.part(giver) and result[0].before == circle

  // It continues only through drummers that it has silenced, who send on what they took up.
  claim every i in 1..result.size {
    result[i - 1].silences()
      and result[i].sent == result[i - 1].incoming()
      and result[i].before == result[i - 1].after()
  }

  // It doesn't stop early.
  claim result.size == 6 or not result[result.size - 1].silences()

  var leg = leg_to(giver.ahead(1), habits, circle.part(giver), circle)
  var made: List<Leg> = [leg]
  while leg.silences() and made.size < drummer_count {
    leg = leg_to(giver.ahead(made.size + 1), habits, leg.incoming(), leg.after())
    made.push(leg)
  }

  made
}

// What the circle plays once `giver`'s pass has come to rest.
pub fn after_pass(circle: Circle, habits: Habits, giver: Drummer) -> Circle {
  claim result.steps == circle.steps

  // Everyone that it reaches merges it with their own part, and everyone else plays on.
  claim every far in 1..=6 {
    own = circle.part(giver.ahead(far))
    result.part(giver.ahead(far))
      == if reaches(circle, habits, giver, far) {
        own.merged(carried(circle.part(giver), habits, giver, far))
      } else {
        own
      }
  }

  // Nobody's part changes unless everyone between the giver and them has just fallen silent.
  claim every far in 1..=6 {
    if result.part(giver.ahead(far)) != circle.part(giver.ahead(far)) {
      every near in 1..far {
        result.part(giver.ahead(near)).is_silent()
          and not circle.part(giver.ahead(near)).is_silent()
      }
    }
  }

  made = legs(circle, habits, giver)
  prove every far in 1..=6 {
    own = circle.part(giver.ahead(far))
    made[made.size - 1].after().part(giver.ahead(far))
      == if reaches(circle, habits, giver, far) {
        own.merged(carried(circle.part(giver), habits, giver, far))
      } else {
        own
      }
  } by {
    ends_as_the_rule_says(circle, habits, giver, far)
  }

  made[made.size - 1].after()
}

// The giver's pattern, once each drummer up to `far` seats away has delayed it.
pub spec fn carried(sent: Pattern, habits: Habits, giver: Drummer, far: Int) -> Pattern {
  claim result.steps == sent.steps

  if far <= 0 { return sent }
  carried(sent, habits, giver, far - 1).delayed(habits.of(giver.ahead(far)))
}

// A pass gets this far if it cancels every hit of each drummer on the way, and each had some.
pub spec fn reaches(circle: Circle, habits: Habits, giver: Drummer, far: Int) -> Bool {
  every near in 1..far {
    own = circle.part(giver.ahead(near))
    not own.is_silent() and own == carried(circle.part(giver), habits, giver, near)
  }
}

proof fn ends_as_the_rule_says(circle: Circle, habits: Habits, giver: Drummer, far: Int) {
  require 1 <= far <= 6

  spec made = legs(circle, habits, giver)
  spec end = made[made.size - 1].after().part(giver.ahead(far))
  spec own = circle.part(giver.ahead(far))
  claim reaches(circle, habits, giver, far) == (far <= made.size)
  claim end
    == if far <= made.size {
      own.merged(carried(circle.part(giver), habits, giver, far))
    } else {
      own
    }

  leaves_silence_behind(circle, habits, giver, made.size - 1)
  prove made[made.size - 1].own() == circle.part(giver.ahead(made.size))
}

// As a leg begins, those that the pass has been through have fallen silent, and nobody else has
// changed.
proof fn leaves_silence_behind(circle: Circle, habits: Habits, giver: Drummer, leg: Int) {
  require 0 <= leg < legs(circle, habits, giver).size

  spec now = legs(circle, habits, giver)[leg].before
  claim legs(circle, habits, giver)[leg].sent == carried(circle.part(giver), habits, giver, leg)
  claim reaches(circle, habits, giver, leg + 1)
  claim every distance in 1..=6 {
    drummer = giver.ahead(distance)
    if distance <= leg {
      now.part(drummer).is_silent() and not circle.part(drummer).is_silent()
    } else {
      now.part(drummer) == circle.part(drummer)
    }
  }

  if leg > 0 { leaves_silence_behind(circle, habits, giver, leg - 1) }
}

// A lock judges a pass by where it comes to rest. That's enough, since a part that ends as it began
// is the same on every leg.
pub proof fn spares_throughout(circle: Circle, habits: Habits, giver: Drummer, spared: Drummer) {
  require after_pass(circle, habits, giver).part(spared) == circle.part(spared)

  spec made = legs(circle, habits, giver)
  claim every leg in 0..made.size { made[leg].before.part(spared) == circle.part(spared) }

  prove every leg in 0..made.size { made[leg].before.part(spared) == circle.part(spared) } by {
    leaves_silence_behind(circle, habits, giver, leg)
  }
}

// What the circle plays once each of these drummers has passed, in turn.
pub fn after_passes(circle: Circle, habits: Habits, givers: [Drummer]) -> Circle {
  claim result == followed(circle, habits, givers) and result.steps == circle.steps

  var now = circle
  for giver in givers { now = after_pass(now, habits, giver) }

  now
}

pub spec fn followed(circle: Circle, habits: Habits, givers: [Drummer]) -> Circle {
  last = givers.last() else return circle
  after_pass(followed(circle, habits, givers[..givers.size - 1]), habits, last)
}
