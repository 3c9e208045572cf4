// The groove and habits that the player is making up, and the locks on its parts. The browser keeps
// them, the same in every tab.
import json { Json }
import storage
import extra/undo
import ./circle { Circle }
import ./draft { Draft }
import ./drummer { Drummer }
import ./game { Puzzle, Tempo }
import ./habits { Habits, usual_habits }
import ./locks { Locks, no_locks }
import ./pattern { Steps }

// The texts are notations. A jam from before habits or locks could be set has none of them.
data Sketch { groove: Text = "", tempo: Tempo = 100, habits: Text = "", locks: Text = "" }
Sketch is Json

live saved = storage.slot("jam", Sketch {}, on.outside_change: follow_other_tab())

// These stand in until the player has changed something.
var first_groove = Circle.silence(16)
var first_habits = usual_habits
var first_tempo: Tempo = 100

var history = undo.History<Draft>.new()

// The groove that every meter is made from. It isn't saved, so the saved groove stands in for it
// wherever the history begins.
var original: Circle? = none

// How often another tab has changed the jam.
pub var outside_changes = 0

live written = Circle.parse(@saved.value.groove)
pub live groove = @written else @first_groove
live written_habits = Habits.parse(@saved.value.habits) else usual_habits
pub live habits = if @written is none { @first_habits } else { @written_habits }
live written_locks = Locks.parse(@saved.value.locks) else no_locks
pub live locks = if @written is none { no_locks } else { @written_locks }

pub live draft = Draft {
  original: @original else @groove,
  steps: @groove.steps,
  habits: @habits,
  locks: @locks,
}

pub live tempo = if @written is none { @first_tempo } else { @saved.value.tempo }
pub live can_undo = @history.can_undo()

// A jam that has never been changed starts as the groove that the player was aiming at, with that
// puzzle's habits.
pub fn warm_up(puzzle: Puzzle) {
  @first_groove = puzzle.target
  @first_habits = puzzle.habits
  @first_tempo = puzzle.tempo
}

// This is one step for Undo, even if both are new. It fails if it would change a locked part.
pub fn change(new_groove: Circle, new_habits: Habits) {
  step_to(@draft.rewritten(new_groove, new_habits))
}

// It fails if a part is locked.
pub fn set_meter(steps: Steps) { step_to(@draft.in_meter(steps)) }

pub fn set_habits(chosen: Habits) { step_to(Draft { ..@draft, habits: chosen }) }

pub fn toggle_lock(drummer: Drummer) { step_to(Draft { ..@draft, locks: @locks.toggled(drummer) }) }

fn step_to(next: Draft) {
  if next == @draft { return }
  @history.record(@draft)
  save(next, @tempo)
}

// A lock is a step of its own, so Undo takes it off before it reaches a change to that part.
pub fn take_back() {
  var earlier = copy @draft
  if @history.undo(edit earlier) { save(earlier, @tempo) }
}

pub fn set_tempo(chosen: Tempo) { save(@draft, chosen) }

fn save(kept: Draft, pace: Tempo) {
  @original = kept.original
  @saved.set(Sketch {
    groove: kept.groove().notation(),
    tempo: pace,
    habits: kept.habits.notation(),
    locks: kept.locks.notation(),
  })
}

// Undo or a change of meter would otherwise erase what was written there.
fn follow_other_tab() {
  @history.clear()
  @original = none
  @outside_changes += 1
}
