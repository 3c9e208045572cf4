// The groove and habits that the player is making up. The browser keeps them, the same in every
// tab.
import json { Json }
import storage
import extra/undo
import ./circle { Circle }
import ./game { Puzzle, Tempo }
import ./habits { Habits, usual_habits }

// The groove and the habits are in their notations. A jam from before habits could be set has none.
data Sketch { groove: Text = "", tempo: Tempo = 100, habits: Text = "" }
Sketch is Json

live saved = storage.slot("jam", Sketch {}, on.outside_change: follow_other_tab())

// These stand in until the player has changed something.
var first_groove = Circle.silence(16)
var first_habits = usual_habits
var first_tempo: Tempo = 100

var history = undo.History<(Circle, Habits)>.new()

// How often another tab has changed the jam.
pub var outside_changes = 0

live written = Circle.parse(@saved.value.groove)
pub live groove = @written else @first_groove
live written_habits = Habits.parse(@saved.value.habits) else usual_habits
pub live habits = if @written is none { @first_habits } else { @written_habits }
pub live tempo = if @written is none { @first_tempo } else { @saved.value.tempo }
pub live can_undo = @history.can_undo()

// A jam that has never been changed starts as the groove that the player was aiming at, with that
// puzzle's habits.
pub fn warm_up(puzzle: Puzzle) {
  @first_groove = puzzle.target
  @first_habits = puzzle.habits
  @first_tempo = puzzle.tempo
}

// This is one step for Undo, even if both are new.
pub fn change(new_groove: Circle, new_habits: Habits) {
  if new_groove == @groove and new_habits == @habits { return }
  @history.record((@groove, @habits))
  save(new_groove, new_habits, @tempo)
}

pub fn set_habits(chosen: Habits) { change(@groove, chosen) }

pub fn take_back() {
  var earlier = (copy @groove, copy @habits)
  if @history.undo(edit earlier) { save(earlier.0, earlier.1, @tempo) }
}

pub fn set_tempo(chosen: Tempo) { save(@groove, @habits, chosen) }

fn save(circle: Circle, delays: Habits, pace: Tempo) {
  @saved.set(Sketch { groove: circle.notation(), tempo: pace, habits: delays.notation() })
}

// Undo would otherwise erase what was written there.
fn follow_other_tab() {
  @history.clear()
  @outside_changes += 1
}
