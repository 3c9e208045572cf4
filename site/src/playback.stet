// Plays the session's groove, and says which dots go with what's being heard.
import ./attempt
import ./conductor { Conductor }
import ./metronome { Metronome }
import ./recitals { Recital }
import ./score { Score }
import ./session
import ./speaker { Speaker }

// A hidden tab's timers may fire only once a second, so more than that is booked ahead.
const seconds_ahead = 1.5
const lead_in_seconds = 0.1

pub type Transport = not_started | playing | paused | unavailable

pub var transport = Transport.not_started
var clock: Metronome? = none

// The tick that's reaching the ear, which is -1 until the first one does.
pub var tick = -1

live score = Score { groove: session.groove, prelude: recitals.bars }
live steps = @score.steps()
var baton = Conductor(@score)

// The score that's reaching the ear, while there's a clock.
var heard = @score

pub live shown = (if @clock is none { @score } else { @heard }).circle_at(max(@tick, 0))
pub live bar = max(@tick, 0) / @steps
pub live step: Int? = if @tick >= 0 { @tick % @steps } else { none }

// In a jam, whatever is played is right.
pub live wanted = if session.is_jamming { @shown } else { attempt.game.puzzle.target }

fn play() {
  @transport = if Speaker.switch_on() { :playing } else { :unavailable }
}

pub fn play_unless_paused() {
  if @transport != :paused { play() }
}

pub fn toggle() {
  if @transport != :playing { return play() }
  @transport = :paused
  recitals.end()
  rewind()
}

pub fn toggle_recital(recital: Recital) {
  if recitals.current == recital { return recitals.end() }
  play()
  if @transport != :playing { return }
  session.skip_to_present()
  recitals.begin(recital)
  count_in()
}

fn rewind() {
  Speaker.cancel_from(Speaker.now())
  @clock = none
  @baton = Conductor(@score)
  @tick = -1
  show_at.stop()
  @heard = @score
}

fn count_in() {
  rewind()
  @clock = Metronome(Speaker.now() + lead_in_seconds, session.tempo, @steps)
}

// A new tempo or meter begins a new bar.
task set_pace {
  run while @transport == :playing
  restart on session.tempo, @steps

  count_in()
}

task follow_sound {
  restart on @clock

  metronome = @clock else return
  loop {
    _ = await Window.next_frame()
    @tick = max(@tick, metronome.tick_at(Speaker.now() - Speaker.latency()))
    if @bar >= @score.prelude.size { recitals.end() }
  }
}

task book_ahead {
  restart on @clock, @score

  metronome = @clock else return

  // Sound that has left the browser can't be called back, so the dots wait until it's been heard.
  show_at(Clock.monotonic() + (Duration.from_float_seconds(Speaker.latency()) else 0s), @score)
  loop {
    now = Speaker.now()
    cue = @baton.cue(@score, metronome.tick_after(now), metronome.tick_after(now + seconds_ahead))
    Speaker.cancel_from(metronome.time_of(cue.from))
    for strike in cue.strikes { Speaker.book(strike.drummer, metronome.time_of(strike.tick)) }
    await sleep(250ms)
  }
}

// This goes by the page's clock, since the speaker's stops when a phone suspends the sound. The
// queue keeps the changes in order, even if the latency drops.
action show_at(due: MonotonicTime, changed: Score) {
  queue if running

  now = Clock.monotonic()
  if due > now { await sleep(due - now) }
  @heard = changed
}
