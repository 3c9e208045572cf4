// Converts between ticks and the speaker's clock, which counts seconds.
import ./game { Tempo }
import ./pattern { Steps }

const beats_in_a_bar = 4.0

pub type Metronome { origin: F64, tick_seconds: F64 }

pub fn Metronome.new(origin: F64, tempo: Tempo, steps: Steps) -> Metronome {
  Metronome { origin, tick_seconds: beats_in_a_bar * 60.0 / F64(tempo * steps) }
}

pub fn Metronome.time_of(self, tick: Int) -> F64 { @origin + F64(tick) * @tick_seconds }

// The last tick to have begun, which is negative before the first.
pub fn Metronome.tick_at(self, time: F64) -> Int {
  ((time - @origin) / @tick_seconds).floor().to_int_clamped()
}

pub fn Metronome.tick_after(self, time: F64) -> Int { max(0, @tick_at(time) + 1) }
