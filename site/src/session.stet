// What the player is doing, which is either solving a puzzle or jamming.
import router
import widgets/toasts
import ./background
import ./circle { Circle }
import ./commentary
import ./draft { Locked }
import ./drummer { Drummer }
import ./game { Game, Hint }
import ./habits { Habits }
import ./jam
import ./levels
import ./link
import ./passing { Leg }
import ./pattern { Steps }
import ./progress

const leg_time = 800ms

// Something that the circle plays for the player, before going back to the game.
pub type Recital = target | replay

// A visit begins where the player left off. That's chosen once, so that a win doesn't change it.
var usual_level = progress.first_unsolved() else levels.all[0]
live linked_level = link.decode(router.query("puzzle") else "").map(levels.homemade)
live asked_for = @linked_level else levels.find(router.query("groove") else "") else @usual_level
pub live is_link_broken = router.query("puzzle") is not none and @linked_level is none

pub var level = @asked_for
pub var attempt = Game(@level.puzzle)
pub var is_jamming = false

// The drummer that the pointer or the focus is on.
pub var aimed: Drummer? = none

// A pass counts at once, but is shown and heard a leg at a time. These legs have yet to land.
pub var in_flight: List<Leg> = []

// How many passes have set off, in puzzles and in the jam.
pub var flights = 0

pub var recital: Recital? = none
pub var hint: Hint? = none

live after_landing = if @is_jamming { jam.groove } else { @attempt.circle() }
pub live groove = @in_flight.first()?.before else @after_landing
pub live tempo = if @is_jamming { jam.tempo } else { @attempt.puzzle.tempo }
pub live habits = if @is_jamming { jam.habits } else { @attempt.puzzle.habits }
pub live is_won = @attempt.is_won() and @in_flight.is_empty() and not @is_jamming

pub live preview: List<Leg> = match @aimed {
  some(giver) if @in_flight.is_empty() and @recital is none and not @is_won => {
    is_stopped = is_ruled_out(passing.after_pass(@groove, @habits, giver))
    if is_stopped { [] } else { passing.legs(@groove, @habits, giver) }
  }
  else => []
}

// Whether this differs from the jam in a part that's locked.
fn is_ruled_out(circle: Circle) -> Bool {
  @is_jamming and not jam.locks.broken_by(jam.groove, circle).is_empty()
}

// The drummer that the page is nudging the player toward. The very first pass needs no asking.
pub live suggested: Drummer? = match @hint {
  some(:pass(giver, _)) => giver
  _ if @is_jamming or @recital is not none => none
  none if @attempt == Game(levels.all[0].puzzle) => Drummer.ada
  else => none
}

pub live recital_bars: List<Circle> = match @recital {
  some(:target) => [@attempt.puzzle.target, @attempt.puzzle.target]
  some(:replay) => @attempt.stages()
  none => []
}

task follow_address {
  restart on @asked_for

  @level = @asked_for
  @is_jamming = false
  start_over()
}

// A pass that's in the air would go on showing the jam as it was before another tab changed it.
task follow_jam {
  restart on jam.outside_changes

  if @is_jamming { settle_if_overtaken() }
}

pub fn aim(drummer: Drummer?) { @aimed = drummer }

pub fn pass(giver: Drummer) {
  before = @after_landing
  if @is_jamming {
    jam.change(passing.after_pass(before, @habits, giver), @habits) catch locked {
      return refuse(locked)
    }
  } else {
    if not @attempt.pass(giver) { return }
    record_any_win()
  }

  settle()
  fly(passing.legs(before, @habits, giver))
}

fn record_any_win() {
  if @attempt.is_won() and not @level.is_homemade() {
    progress.record_win(@level.id, @attempt.passes.size)
  }
}

action fly(legs: List<Leg>) {
  restart if running

  @flights += 1
  @in_flight = legs
  while not @in_flight.is_empty() {
    await sleep(leg_time)
    _ = @in_flight.remove(0)
  }
}

pub action find_hint() {
  skip if running

  if @attempt.is_won() { return }
  @recital = none
  @aimed = none
  position = @attempt
  @hint = await background.run(() => position.hint())
}

// Drops whatever was being shown of an earlier position.
fn settle() {
  fly.stop()
  find_hint.stop()
  @hint = none
  @in_flight = []
  @aimed = none
  @recital = none
}

// A change to the jam's habits or locks moves no dot, so a pass that's in the air flies on, unless
// it has yet to land on a part that's now locked.
fn settle_if_overtaken() {
  is_overtaken = @in_flight.last()?.after() != jam.groove
  if is_overtaken or @in_flight.any(leg => is_ruled_out(leg.before)) { settle() }
}

pub fn begin_recital(chosen: Recital) {
  settle()
  @recital = chosen
}

pub fn end_recital() { @recital = none }

pub fn undo() {
  if @is_jamming {
    jam.take_back()
    settle_if_overtaken()
  } else {
    @attempt.undo()
    settle()
  }
}

pub fn start_over() {
  @attempt = Game(@level.puzzle)
  settle()
}

pub fn set_jamming(is_on: Bool) {
  if is_on { jam.warm_up(@attempt.puzzle) }
  @is_jamming = is_on
  settle()
}

pub fn toggle_lock(drummer: Drummer) {
  jam.toggle_lock(drummer)
  settle_if_overtaken()
}

pub fn rewrite_jam(rewritten: Circle, new_habits: Habits) {
  jam.change(rewritten, new_habits) catch locked { return refuse(locked) }
  settle()
}

pub fn set_meter(steps: Steps) {
  jam.set_meter(steps) catch locked { return refuse(locked) }
  settle()
}

fn refuse(locked: Locked) { toasts.show(commentary.refusal(locked.drummers)) }
