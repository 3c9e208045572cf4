// The groove that the player is making up. It's kept while they go back to the puzzles.
import extra/undo
import ./circle { Circle }
import ./game { Puzzle, Tempo }

pub var groove = Circle.silence(16)
pub var tempo: Tempo = 100

var history = undo.History<Circle>.new()

pub live can_undo = @history.can_undo()

// Until the player has changed the groove, it starts as the one that they were aiming at.
pub fn warm_up(puzzle: Puzzle) {
  if @can_undo { return }
  @groove = puzzle.target
  @tempo = puzzle.tempo
}

pub fn change(changed: Circle) {
  if changed != @groove { @history.record(@groove) }
  @groove = changed
}

pub fn take_back() { @history.undo(edit @groove) }

pub fn set_tempo(chosen: Tempo) { @tempo = chosen }
