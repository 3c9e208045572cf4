// The jam that the player is making up, and its Undo. The browser keeps it, the same in every tab.
// The player's changes reach it through jamming.stet.
import storage
import extra/undo
import ./circle { Circle }
import ./draft { Draft }
import ./game { Puzzle, Tempo }
import ./habits { usual_habits }
import ./saved_jam { SavedJam }

live slot = storage.slot("jam", SavedJam {}, on.outside_change: follow_other_tab())

// This is none until the player has changed something, in this visit or an earlier one.
var kept: Draft? = @slot.value.to_draft()
var stand_in = Draft(Circle.silence(16), usual_habits, 100)
pub live draft = @kept else @stand_in

pub live groove = @draft.groove()
pub live habits = @draft.habits
pub live locks = @draft.locks
pub live tempo = @draft.tempo

var history = undo.History<Draft>.new()
pub live can_undo = @history.can_undo()

// How often another tab has changed the jam.
pub var outside_changes = 0

// A jam that has never been changed starts as the groove that the player was aiming at, with that
// puzzle's habits and tempo.
pub fn warm_up(puzzle: Puzzle) {
  @stand_in = Draft(puzzle.target, puzzle.habits, puzzle.tempo)
}

// This is one step for Undo, unless nothing has changed.
pub fn step_to(next: Draft) {
  if next == @draft { return }
  @history.record(@draft)
  keep(next)
}

// A lock is a step of its own, so Undo takes it off before it reaches a change to that part.
pub fn take_back() {
  var earlier = copy @draft
  if @history.undo(edit earlier) { keep(Draft { ..earlier, tempo: @tempo }) }
}

// The tempo isn't a step, and Undo leaves it alone.
pub fn set_tempo(chosen: Tempo) { keep(Draft { ..@draft, tempo: chosen }) }

fn keep(next: Draft) {
  @kept = next
  @slot.set(SavedJam.of(next))
}

// The history is dropped, since Undo would erase what was written there.
fn follow_other_tab() {
  @kept = @slot.value.to_draft()
  @history.clear()
  @outside_changes += 1
}
