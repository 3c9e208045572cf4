// All of the jam that Undo takes back, and how its locks guard the groove.
import ./circle { Circle }
import ./drummer { Drummer }
import ./habits { Habits }
import ./locks { Locks, no_locks }
import ./pattern { Steps }

pub data Draft { groove: Circle, habits: Habits, locks: Locks }

// The drummers whose locks stopped a change.
pub data Locked { drummers: List<Drummer> }

pub fn Draft.rewritten(self, groove: Circle, habits: Habits) -> Draft fails Locked {
  // A part never changes while it's locked, and nothing else stops a change.
  claim succeeds == every drummer: Drummer {
    if @locks.has(drummer) { groove.part(drummer) == @groove.part(drummer) }
  }

  // A change is made whole or not at all, and never moves a lock.
  claim if succeeds { result == Draft { groove, habits, locks: @locks } }
  claim if @locks == no_locks { succeeds }

  // Not even a silent part is carried into another meter while it's locked.
  claim if groove.steps != @groove.steps and @locks != no_locks { fails }

  drummers = @locks.broken_by(@groove, groove)
  if not drummers.is_empty() { fail Locked { drummers } }
  Draft { ..self, groove, habits }
}

pub fn Draft.in_meter(self, steps: Steps) -> Draft fails Locked {
  @rewritten(@groove.resized(steps), @habits)
}

// Changes of meter alone never lose a groove. Going back gives it exactly, and a meter that was tried
// on the way leaves no trace, so that holds however many were tried.
pub proof fn meters_lose_nothing(draft: Draft, tried: Steps, chosen: Steps) {
  require draft.locks == no_locks
  claim draft.in_meter(tried).in_meter(draft.groove.steps) == draft
  claim draft.in_meter(tried).in_meter(chosen) == draft.in_meter(chosen)
}

// The groove with its unlocked parts taken from `source`. Two meters can't be mixed, so a source in
// another one is given whole, and any lock will stop it.
pub fn Draft.filled_from(self, source: Circle) -> Circle {
  claim every drummer: Drummer {
    is_kept = @locks.has(drummer) and source.steps == @groove.steps
    result.part(drummer) == if is_kept { @groove.part(drummer) } else { source.part(drummer) }
  }

  claim if @locks == no_locks { result == source }

  if source.steps != @groove.steps { return source }
  var filled = source
  for drummer in Drummer.all {
    if @locks.has(drummer) { filled = filled.with_part(drummer, @groove.part(drummer)) }
  }

  filled
}
