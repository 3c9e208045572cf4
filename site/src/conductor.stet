// Strikes have to be booked with the speaker ahead of time, or a busy page would make them late.
// The conductor keeps those bookings true to a score that may change at any moment.
import ./score { Score, Strike, times_in }

// The speaker is to drop whatever it has booked from tick `from` onward, and then book `strikes`.
pub data Cue { from: Int, strikes: List<Strike> }

pub type Conductor { score: Score, booked_until: Int }

pub fn Conductor.new(score: Score) -> Conductor {
  claim result.is_true_to([], 0)

  Conductor { score, booked_until: 0 }
}

// `now` is the first tick that hasn't sounded. Any that were missed are skipped, and not played
// late.
pub fn Conductor.cue(edit self, score: Score, now: Int, until: Int) -> Cue {
  claim @score == score and @booked_until >= until

  // What will be heard matches the dots, however the score has changed since it was booked.
  claim every booked: List<Strike> {
    if (old self).is_true_to(booked, now) { @is_true_to(obeyed(booked, result), now) }
  }

  // Nothing that has sounded is touched, and nothing that stays booked is booked again.
  claim result.from >= now
  claim every strike: Strike {
    if result.strikes.has(strike) { strike.tick >= result.from }
  }

  from = if score == @score { max(now, @booked_until) } else { now }
  @score = score
  @booked_until = max(from, until)
  Cue { from, strikes: score.strikes(from, until) }
}

// From `now` on, the bookings are exactly the score's dots, once each, as far as they've been
// booked.
spec fn Conductor.is_true_to(self, booked: [Strike], now: Int) -> Bool {
  every strike: Strike {
    if strike.tick >= now {
      booked.has(strike) == (strike.tick < @booked_until and @score.has_dot(strike))
        and times_in(booked, strike) <= 1
    }
  }
}

spec fn obeyed(booked: [Strike], cue: Cue) -> [Strike] {
  booked.filter(strike => strike.tick < cue.from) + cue.strikes
}
