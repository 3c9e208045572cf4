// The groove that the player is making up. The browser keeps it, and it's the same in every tab.
import json { Json }
import storage
import extra/undo
import ./circle { Circle }
import ./game { Puzzle, Tempo }

// The groove is in a circle's notation.
data Sketch { groove: Text = "", tempo: Tempo = 100 }
Sketch is Json

live saved = storage.slot("jam", Sketch {}, on.outside_change: follow_other_tab())

// These stand in until the player has changed something.
var first_groove = Circle.silence(16)
var first_tempo: Tempo = 100

var history = undo.History<Circle>.new()

// How often another tab has changed the jam.
pub var outside_changes = 0

live written = Circle.parse(@saved.value.groove)
pub live groove = @written else @first_groove
pub live tempo = if @written is none { @first_tempo } else { @saved.value.tempo }
pub live can_undo = @history.can_undo()

// A jam that has never been changed starts as the groove that the player was aiming at.
pub fn warm_up(puzzle: Puzzle) {
  @first_groove = puzzle.target
  @first_tempo = puzzle.tempo
}

pub fn change(changed: Circle) {
  if changed == @groove { return }
  @history.record(@groove)
  save(changed, @tempo)
}

pub fn take_back() {
  var earlier = copy @groove
  if @history.undo(edit earlier) { save(earlier, @tempo) }
}

pub fn set_tempo(chosen: Tempo) { save(@groove, chosen) }

fn save(circle: Circle, pace: Tempo) {
  @saved.set(Sketch { groove: circle.notation(), tempo: pace })
}

// Undo would otherwise erase what was written there.
fn follow_other_tab() {
  @history.clear()
  @outside_changes += 1
}
