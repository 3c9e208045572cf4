// The jam as the browser keeps it. Players have these already, so the fields mustn't change.
import json { Json }
import ./circle { Circle }
import ./draft { Draft }
import ./game { Tempo }
import ./habits { Habits, usual_habits }
import ./locks { Locks, no_locks }

// The texts are notations. A jam from before habits or locks could be set has none of them.
pub data SavedJam { groove: Text = "", tempo: Tempo = 100, habits: Text = "", locks: Text = "" }
SavedJam is Json

// A draft's original isn't saved, so the groove that's read back takes its place.
pub fn SavedJam.of(draft: Draft) -> SavedJam {
  SavedJam {
    groove: draft.groove().notation(),
    tempo: draft.tempo,
    habits: draft.habits.notation(),
    locks: draft.locks.notation(),
  }
}

// A jam counts as saved just when its groove can be read.
pub fn SavedJam.to_draft(self) -> Draft? {
  groove = try Circle.parse(@groove)
  habits = Habits.parse(@habits) else usual_habits
  Draft { ..Draft(groove, habits, @tempo), locks: Locks.parse(@locks) else no_locks }
}
