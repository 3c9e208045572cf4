// The level that's open, and the player's passes in it. It waits here while they jam.
import ./address
import ./drummer { Drummer }
import ./game { Game }
import ./levels { Level }
import ./progress

pub var level = address.level
pub var game = Game(@level.puzzle)
pub live groove = @game.circle()

pub fn begin(chosen: Level) {
  @level = chosen
  @game = Game(chosen.puzzle)
}

// Returns false, and changes nothing, once the puzzle has been won.
pub fn pass(giver: Drummer) -> Bool {
  if not @game.pass(giver) { return false }
  if @game.is_won() and not @level.is_homemade() {
    progress.record_win(@level.id, @game.passes.size)
  }

  true
}

pub fn undo() { @game.undo() }
