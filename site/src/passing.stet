// The game's one move, in which a drummer's pattern is handed on round the circle.
import ./circle { Circle }
import ./drummer { Drummer, drummer_count }
import ./pattern { Pattern }

// One leg of a pass. The receiver is handed `sent`, while the circle is playing `before`.
pub data Hop { receiver: Drummer, sent: Pattern, before: Circle } where sent.steps == before.steps

// The pattern as the receiver takes it up.
pub fn Hop.incoming(self) -> Pattern { @sent.delayed(@receiver.habit) }

pub fn Hop.own(self) -> Pattern { @before.part(@receiver) }

pub fn Hop.after(self) -> Circle {
  claim result.steps == @before.steps
  claim result.part(@receiver) == @before.part(@receiver).merged(@sent.delayed(@receiver.habit))
  claim every other: Drummer {
    other == @receiver or result.part(other) == @before.part(other)
  }

  @before.with_part(@receiver, @own().merged(@incoming()))
}

// Someone who was resting already hasn't been silenced.
pub fn Hop.silences(self) -> Bool {
  claim result == (not @before.part(@receiver).is_silent() and @after().part(@receiver).is_silent())

  not @own().is_silent() and @own() == @incoming()
}

// The legs of the pass that `giver` makes. The sixth, if it gets that far, brings it home.
pub fn hops(circle: Circle, giver: Drummer) -> List<Hop> {
  // It goes from seat to seat, and never exceeds one lap.
  claim 1 <= result.size <= 6
  claim every i in 0..result.size { result[i].receiver == giver.ahead(i + 1) }
  claim result[0].sent == circle.part(giver) and result[0].before == circle

  // It continues only through drummers that it has silenced, who send on what they took up.
  claim every i in 1..result.size {
    result[i - 1].silences()
      and result[i].sent == result[i - 1].incoming()
      and result[i].before == result[i - 1].after()
  }

  // It doesn't stop early.
  claim result.size == 6 or not result[result.size - 1].silences()

  var hop = Hop { receiver: giver.ahead(1), sent: circle.part(giver), before: circle }
  var made: List<Hop> = [hop]
  while hop.silences() and made.size < drummer_count {
    hop = Hop { receiver: giver.ahead(made.size + 1), sent: hop.incoming(), before: hop.after() }
    made.push(hop)
  }

  made
}

// What the circle plays once `giver`'s pass has come to rest.
pub fn after_pass(circle: Circle, giver: Drummer) -> Circle {
  claim result.steps == circle.steps

  // Everyone that it reaches merges it with their own part, and everyone else plays on.
  claim every far in 1..=6 {
    own = circle.part(giver.ahead(far))
    result.part(giver.ahead(far))
      == if reaches(circle, giver, far) { own.merged(carried(circle, giver, far)) } else { own }
  }

  // Nobody's part changes unless everyone between the giver and them has just fallen silent.
  claim every far in 1..=6 {
    if result.part(giver.ahead(far)) != circle.part(giver.ahead(far)) {
      every near in 1..far {
        result.part(giver.ahead(near)).is_silent()
          and not circle.part(giver.ahead(near)).is_silent()
      }
    }
  }

  made = hops(circle, giver)
  prove every far in 1..=6 {
    own = circle.part(giver.ahead(far))
    made[made.size - 1].after().part(giver.ahead(far))
      == if reaches(circle, giver, far) { own.merged(carried(circle, giver, far)) } else { own }
  } by {
    ends_as_the_rule_says(circle, giver, far)
  }

  made[made.size - 1].after()
}

// The giver's pattern, once each drummer up to `far` seats away has delayed it.
pub spec fn carried(circle: Circle, giver: Drummer, far: Int) -> Pattern {
  claim result.steps == circle.steps

  if far <= 0 { return circle.part(giver) }
  carried(circle, giver, far - 1).delayed(giver.ahead(far).habit)
}

// A pass gets this far if it cancels every hit of each drummer on the way, and each had some.
pub spec fn reaches(circle: Circle, giver: Drummer, far: Int) -> Bool {
  every near in 1..far {
    own = circle.part(giver.ahead(near))
    not own.is_silent() and own == carried(circle, giver, near)
  }
}

proof fn ends_as_the_rule_says(circle: Circle, giver: Drummer, far: Int) {
  require 1 <= far <= 6

  spec made = hops(circle, giver)
  spec end = made[made.size - 1].after().part(giver.ahead(far))
  spec own = circle.part(giver.ahead(far))
  claim reaches(circle, giver, far) == (far <= made.size)
  claim end == if far <= made.size { own.merged(carried(circle, giver, far)) } else { own }

  leaves_silence_behind(circle, giver, made.size - 1)
  prove made[made.size - 1].own() == circle.part(giver.ahead(made.size))
  prove made[made.size - 1].incoming() == carried(circle, giver, made.size)
}

// As a leg begins, those that the pass has been through have fallen silent, and nobody else has
// changed.
proof fn leaves_silence_behind(circle: Circle, giver: Drummer, leg: Int) {
  require 0 <= leg < hops(circle, giver).size

  spec now = hops(circle, giver)[leg].before
  claim hops(circle, giver)[leg].sent == carried(circle, giver, leg)
  claim reaches(circle, giver, leg + 1)
  claim every distance in 1..=6 {
    drummer = giver.ahead(distance)
    if distance <= leg {
      now.part(drummer).is_silent() and not circle.part(drummer).is_silent()
    } else {
      now.part(drummer) == circle.part(drummer)
    }
  }

  if leg > 0 { leaves_silence_behind(circle, giver, leg - 1) }
}

// What the circle plays once each of these drummers has passed, in turn.
pub fn after_passes(circle: Circle, givers: [Drummer]) -> Circle {
  claim result == followed(circle, givers) and result.steps == circle.steps

  var now = circle
  for giver in givers { now = after_pass(now, giver) }

  now
}

pub spec fn followed(circle: Circle, givers: [Drummer]) -> Circle {
  last = givers.last() else return circle
  after_pass(followed(circle, givers[..givers.size - 1]), last)
}
