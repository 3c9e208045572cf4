// Whether the player is solving a puzzle or jamming, and what the circle shows of that.
import ./address
import ./attempt
import ./circle { Circle }
import ./drummer { Drummer }
import ./flight
import ./game { Tempo }
import ./habits { Habits }
import ./hints
import ./jam
import ./locks { Locks, no_locks }
import ./passing { Leg }
import ./recitals

pub var is_jamming = false

// The drummer that the pointer or the focus is on.
pub var aimed: Drummer? = none

// How the puzzle or the jam will stand once any pass has landed.
data Position { groove: Circle, habits: Habits, tempo: Tempo, locks: Locks, is_won: Bool }

live position = if @is_jamming {
  Position {
    groove: jam.groove,
    habits: jam.habits,
    tempo: jam.tempo,
    locks: jam.locks,
    is_won: false,
  }
} else {
  Position {
    groove: attempt.groove,
    habits: attempt.game.puzzle.habits,
    tempo: attempt.game.puzzle.tempo,
    locks: no_locks,
    is_won: attempt.game.is_won(),
  }
}

pub live groove = flight.legs.first()?.before else @position.groove
pub live habits = @position.habits
pub live tempo = @position.tempo
pub live is_won = @position.is_won and flight.legs.is_empty()

pub live preview: List<Leg> = match @aimed {
  some(giver) if flight.legs.is_empty() and recitals.current is none and not @is_won => {
    is_stopped = differs_in_locked_part(passing.after_pass(@groove, @habits, giver))
    if is_stopped { [] } else { passing.legs(@groove, @habits, giver) }
  }
  else => []
}

fn differs_in_locked_part(circle: Circle) -> Bool {
  not @position.locks.broken_by(@position.groove, circle).is_empty()
}

task follow_address {
  restart on address.level

  attempt.begin(address.level)
  set_jamming(false)
}

// A pass that's in the air would go on showing the jam as it was before another tab changed it.
task follow_jam {
  restart on jam.outside_changes

  if @is_jamming { skip_to_present_unless_pass_flies_on() }
}

pub fn aim(drummer: Drummer?) { @aimed = drummer }

pub fn set_jamming(is_on: Bool) {
  if is_on { jam.warm_up(attempt.game.puzzle) }
  @is_jamming = is_on
  skip_to_present()
}

// Lands any pass that's in the air, and drops the hint, the preview and the recital, which were all
// for an earlier position.
pub fn skip_to_present() {
  flight.land()
  hints.drop()
  @aimed = none
  recitals.end()
}

// This follows a lock, Undo in the jam or another tab's change. A pass flies on if it still leads
// to the jam's groove, and has no locked part left to change.
pub fn skip_to_present_unless_pass_flies_on() {
  flies_on = flight.legs.last()?.after() == @position.groove
    and not flight.legs.any(leg => differs_in_locked_part(leg.before))
  if not flies_on { skip_to_present() }
}
