// What the player is doing, which is either solving a puzzle or jamming.
import ./address
import ./circle { Circle }
import ./drummer { Drummer }
import ./flight
import ./game { Game }
import ./hints
import ./jam
import ./levels
import ./passing { Leg }
import ./progress

// Something that the circle plays for the player, before going back to the game.
pub type Recital = target | replay

pub var level = address.level
pub var attempt = Game(@level.puzzle)
pub var is_jamming = false

// The drummer that the pointer or the focus is on.
pub var aimed: Drummer? = none

pub var recital: Recital? = none

live after_landing = if @is_jamming { jam.groove } else { @attempt.circle() }
pub live groove = flight.legs.first()?.before else @after_landing
pub live tempo = if @is_jamming { jam.tempo } else { @attempt.puzzle.tempo }
pub live habits = if @is_jamming { jam.habits } else { @attempt.puzzle.habits }
pub live is_won = @attempt.is_won() and flight.legs.is_empty() and not @is_jamming

pub live preview: List<Leg> = match @aimed {
  some(giver) if flight.legs.is_empty() and @recital is none and not @is_won => {
    is_stopped = breaks_a_lock(passing.after_pass(@groove, @habits, giver))
    if is_stopped { [] } else { passing.legs(@groove, @habits, giver) }
  }
  else => []
}

// Whether this differs from the jam in a part that's locked.
fn breaks_a_lock(circle: Circle) -> Bool {
  @is_jamming and not jam.locks.broken_by(jam.groove, circle).is_empty()
}

// The drummer that the page is nudging the player toward. The very first pass needs no asking.
pub live suggested: Drummer? = match hints.current {
  some(:pass(giver, _)) => giver
  _ if @is_jamming or @recital is not none => none
  none if @attempt == Game(levels.all[0].puzzle) => Drummer.ada
  else => none
}

pub live recital_bars: List<Circle> = match @recital {
  some(:target) => [@attempt.puzzle.target, @attempt.puzzle.target]
  some(:replay) => @attempt.stages()
  none => []
}

task follow_address {
  restart on address.level

  @level = address.level
  @is_jamming = false
  start_over()
}

// A pass that's in the air would go on showing the jam as it was before another tab changed it.
task follow_jam {
  restart on jam.outside_changes

  if @is_jamming { skip_to_present_unless_pass_flies_on() }
}

pub fn aim(drummer: Drummer?) { @aimed = drummer }

pub fn pass(giver: Drummer) {
  before = @attempt.circle()
  if not @attempt.pass(giver) { return }
  record_any_win()
  skip_to_present()
  flight.set_off(passing.legs(before, @habits, giver))
}

fn record_any_win() {
  if @attempt.is_won() and not @level.is_homemade() {
    progress.record_win(@level.id, @attempt.passes.size)
  }
}

pub fn find_hint() {
  if hints.find.running or @attempt.is_won() { return }
  @recital = none
  @aimed = none
  hints.find(@attempt)
}

// Lands any pass that's in the air, and drops the hint, the preview and the recital, which were all
// for an earlier position.
pub fn skip_to_present() {
  flight.land()
  hints.drop()
  @aimed = none
  @recital = none
}

// This follows a lock, Undo or another tab's change. A pass flies on if it still leads to the jam's
// groove, and has no locked part left to change.
pub fn skip_to_present_unless_pass_flies_on() {
  flies_on = flight.legs.last()?.after() == jam.groove
    and not flight.legs.any(leg => breaks_a_lock(leg.before))
  if not flies_on { skip_to_present() }
}

pub fn begin_recital(chosen: Recital) {
  skip_to_present()
  @recital = chosen
}

pub fn end_recital() { @recital = none }

pub fn undo() {
  @attempt.undo()
  skip_to_present()
}

pub fn start_over() {
  @attempt = Game(@level.puzzle)
  skip_to_present()
}

pub fn set_jamming(is_on: Bool) {
  if is_on { jam.warm_up(@attempt.puzzle) }
  @is_jamming = is_on
  skip_to_present()
}
