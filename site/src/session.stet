// The game that's being played.
import ./drummer { Drummer }
import ./game { Game }
import ./levels

pub var level = levels.all[0]
pub var attempt = Game(levels.all[0].puzzle)

pub live groove = @attempt.circle()
pub live tempo = @attempt.puzzle.tempo
pub live target = @attempt.puzzle.target

pub fn pass(giver: Drummer) { _ = @attempt.pass(giver) }

pub fn undo() { @attempt.undo() }

pub fn start_over() { @attempt = Game(@attempt.puzzle) }
