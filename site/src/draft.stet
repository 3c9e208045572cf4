// The whole of a jam as the page works on it, and how its locks guard the groove.
import ./circle { Circle }
import ./drummer { Drummer }
import ./game { Tempo }
import ./habits { Habits }
import ./locks { Locks, no_locks }
import ./pattern { Steps }

// `original` is the groove in the meter where a part was last changed. Eight steps can't hold all
// of twelve, so every meter is made from that, and not from the meter before.
pub data Draft { original: Circle, steps: Steps, habits: Habits, locks: Locks, tempo: Tempo }

pub fn Draft.new(groove: Circle, habits: Habits, tempo: Tempo) -> Draft {
  Draft { original: groove, steps: groove.steps, habits, locks: no_locks, tempo }
}

// The drummers whose locks stopped a change.
pub data Locked { drummers: List<Drummer> }

pub fn Draft.groove(self) -> Circle {
  claim result.steps == @steps

  // In its own meter, it's exactly as it was written.
  claim if @steps == @original.steps { result == @original }

  @original.resized(@steps)
}

pub fn Draft.rewritten(self, groove: Circle, habits: Habits) -> Draft fails Locked {
  // A part never changes while it's locked, and nothing else stops a change.
  claim succeeds == every drummer: Drummer {
    if @locks.has(drummer) { groove.part(drummer) == @groove().part(drummer) }
  }

  // A change is made whole or not at all, and never moves a lock.
  claim if succeeds {
    result.groove() == groove and result.habits == habits and result.locks == @locks
  }

  claim if succeeds { result.tempo == @tempo }
  claim if @locks == no_locks { succeeds }

  // Not even a silent part is carried into another meter while it's locked.
  claim if groove.steps != @steps and @locks != no_locks { fails }

  // Other meters are made from the new groove just when a part has changed.
  claim if succeeds {
    result.original == if groove == @groove() { @original } else { groove }
  }

  @check_locks(groove)
  if groove == @groove() { return Draft { ..self, habits } }
  Draft { ..self, original: groove, steps: groove.steps, habits }
}

pub fn Draft.in_meter(self, steps: Steps) -> Draft fails Locked {
  // Any lock stops another meter, and nothing else does.
  claim succeeds == (steps == @steps or @locks == no_locks)
  claim if succeeds { result == Draft { ..self, steps } }

  next = Draft { ..self, steps }
  @check_locks(next.groove())
  next
}

fn Draft.check_locks(self, groove: Circle) {
  drummers = @locks.broken_by(@groove(), groove)
  if not drummers.is_empty() { fail Locked { drummers } }
}

// Changes of meter alone never lose a groove. Going back gives it exactly, and a meter that was
// tried on the way leaves no trace, so that holds however many were tried.
pub proof fn meters_lose_nothing(draft: Draft, tried: Steps, chosen: Steps) {
  require draft.locks == no_locks
  claim draft.in_meter(tried).in_meter(draft.steps) == draft
  claim draft.in_meter(tried).in_meter(chosen) == draft.in_meter(chosen)
}

// The groove with its unlocked parts taken from `source`. Two meters can't be mixed, so a source in
// another one is given whole, and any lock will stop it.
pub fn Draft.filled_from(self, source: Circle) -> Circle {
  claim every drummer: Drummer {
    is_kept = @locks.has(drummer) and source.steps == @steps
    result.part(drummer) == if is_kept { @groove().part(drummer) } else { source.part(drummer) }
  }

  claim if @locks == no_locks { result == source }

  if source.steps != @steps { return source }
  var filled = source
  for drummer in Drummer.all {
    if @locks.has(drummer) { filled = filled.with_part(drummer, @groove().part(drummer)) }
  }

  filled
}

pub fn Draft.cleared_groove(self) -> Circle { @filled_from(Circle.silence(@steps)) }
