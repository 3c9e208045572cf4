// What the circle plays for the player, before going back to the game.
import ./attempt
import ./circle { Circle }

pub type Recital = target | replay

pub var current: Recital? = none

pub live bars: List<Circle> = match @current {
  some(:target) => [attempt.game.puzzle.target, attempt.game.puzzle.target]
  some(:replay) => attempt.game.stages()
  none => []
}

pub fn begin(chosen: Recital) { @current = chosen }

pub fn end() { @current = none }
