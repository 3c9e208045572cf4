// The hint that the player has asked for.
import ./background
import ./game { Game, Hint }

pub var current: Hint? = none

pub action find(position: Game) {
  skip if running

  @current = await background.run(() => position.hint())
}

// A hint that's still being worked out is dropped too.
pub fn drop() {
  find.stop()
  @current = none
}
