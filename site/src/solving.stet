// The player's moves in a puzzle. Those in the jam are in jamming.stet.
import ./attempt
import ./drummer { Drummer }
import ./flight
import ./game { Game }
import ./hints
import ./levels
import ./passing
import ./playback
import ./recitals
import ./session

// The drummer that the page is nudging the player toward. The very first pass needs no asking.
pub live suggested: Drummer? = match hints.current {
  some(:pass(giver, _)) => giver
  _ if session.is_jamming or recitals.current is not none => none
  none if attempt.game == Game(levels.all[0].puzzle) => Drummer.ada
  else => none
}

pub fn pass(giver: Drummer) {
  playback.play_unless_paused()
  before = attempt.groove
  if not attempt.pass(giver) { return }
  session.skip_to_present()
  flight.set_off(passing.legs(before, attempt.game.puzzle.habits, giver))
}

pub fn undo() {
  attempt.undo()
  session.skip_to_present()
}

pub fn start_over() {
  attempt.begin(attempt.level)
  session.skip_to_present()
}

pub fn ask_for_hint() {
  if hints.find.running or attempt.game.is_won() { return }
  recitals.end()
  session.aim(none)
  hints.find(attempt.game)
}
