// The game that's being played.
import router
import worker
import ./circle { Circle }
import ./drummer { Drummer }
import ./game { Game, Hint }
import ./levels
import ./link
import ./passing { Hop }
import ./progress

const hop_time = 800ms

// Something that the circle plays for the player, before going back to the game.
pub type Recital = target | replay

// A visit begins where the player left off. That's chosen once, so that a win doesn't change it.
var usual_level = progress.first_unsolved() else levels.all[0]
live linked_level = link.decode(router.query("puzzle") else "").map(levels.homemade)
live asked_for = @linked_level else levels.find(router.query("groove") else "") else @usual_level
pub live is_link_broken = router.query("puzzle") is not none and @linked_level is none

pub var level = @asked_for
pub var attempt = Game(@level.puzzle)

// The drummer that the pointer or the focus is on.
pub var aimed: Drummer? = none

// A pass counts at once, but is shown and heard a leg at a time. These legs have yet to land.
pub var in_flight: List<Hop> = []

pub var recital: Recital? = none
pub var hint: Hint? = none

pub live groove = @in_flight.first()?.before else @attempt.circle()
pub live target = @attempt.puzzle.target
pub live tempo = @attempt.puzzle.tempo
pub live is_won = @attempt.is_won() and @in_flight.is_empty()

pub live preview: List<Hop> = match @aimed {
  some(giver) if @in_flight.is_empty() and @recital is none and not @is_won =>
    passing.hops(@groove, giver)
  else => []
}

// The drummer that the page is nudging the player toward. The very first pass needs no asking.
pub live suggested: Drummer? = match @hint {
  some(:pass(giver, _)) => giver
  none if @attempt == Game(levels.all[0].puzzle) and @recital is none => Drummer.ada
  else => none
}

pub live recital_bars: List<Circle> = match @recital {
  some(:target) => [@target, @target]
  some(:replay) => @attempt.stages()
  none => []
}

task follow_address {
  restart on @asked_for

  @level = @asked_for
  start_over()
}

pub fn aim(drummer: Drummer?) { @aimed = drummer }

pub fn pass(giver: Drummer) {
  if not @attempt.pass(giver) { return }
  if @attempt.is_won() and not @level.is_homemade() {
    progress.record_win(@level.id, @attempt.passes.size)
  }

  settle()
  fly()
}

action fly() {
  restart if running

  @in_flight = @attempt.last_hops()
  while not @in_flight.is_empty() {
    await sleep(hop_time)
    _ = @in_flight.remove(0)
  }
}

// The search can take long enough to make the page stutter, so it runs in a worker.
pub action find_hint() {
  skip if running

  if @attempt.is_won() { return }
  @recital = none
  @aimed = none
  position = @attempt
  @hint = await worker.run(() => position.hint())
}

// Drops whatever was being shown of an earlier position.
fn settle() {
  fly.stop()
  find_hint.stop()
  @hint = none
  @in_flight = []
  @aimed = none
  @recital = none
}

pub fn begin_recital(chosen: Recital) {
  settle()
  @recital = chosen
}

pub fn end_recital() { @recital = none }

pub fn undo() {
  @attempt.undo()
  settle()
}

pub fn start_over() {
  @attempt = Game(@level.puzzle)
  settle()
}
