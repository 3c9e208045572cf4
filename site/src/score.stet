// What's to be played, bar after bar. The dots and the sound are both read from here.
import ./circle { Circle }
import ./drummer { Drummer }
import ./pattern { Steps }

// The circle plays each bar of the prelude once, and then loops `groove`.
pub data Score { groove: Circle, prelude: List<Circle> = [] }

// A tick is one step of time. Ticks are counted from when the music began.
pub data Strike { tick: Int, drummer: Drummer }

pub fn Score.steps(self) -> Steps { @groove.steps }

// The dots that are shown at this tick.
pub fn Score.circle_at(self, tick: Int) -> Circle {
  @prelude.get(tick.floor_div(@steps())) else @groove
}

pub fn Score.has_dot(self, strike: Strike) -> Bool {
  // Each bar is played from its first step, and the groove follows the last bar of the prelude.
  claim every bar: Size {
    every step in 0..@groove.steps {
      if strike.tick == bar * @groove.steps + step {
        playing = if bar < @prelude.size { @prelude[bar] } else { @groove }
        result == playing.part(strike.drummer).has_hit(step)
      }
    }
  }

  @circle_at(strike.tick).part(strike.drummer).has_hit(strike.tick.floor_mod(@steps()))
}

pub fn Score.strikes(self, from: Int, until: Int) -> List<Strike> {
  claim every strike: Strike {
    result.has(strike) == (from <= strike.tick < until and @has_dot(strike))
  }

  claim every strike: Strike { times_in(result, strike) <= 1 }

  var due = List<Strike>()
  for tick in from..until { due += @strikes_at(tick) }

  due
}

fn Score.strikes_at(self, tick: Int) -> List<Strike> {
  claim every strike: Strike {
    result.has(strike) == (strike.tick == tick and @has_dot(strike))
  }

  claim every strike: Strike { times_in(result, strike) <= 1 }

  Drummer.all.map(drummer => Strike { tick, drummer }).filter(strike => @has_dot(strike))
}

pub spec fn times_in(strikes: [Strike], strike: Strike) -> Int { strikes.count(it => it == strike) }
