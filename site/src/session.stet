// The game that's being played.
import ./drummer { Drummer }
import ./game { Game }
import ./levels
import ./passing { Hop }

const hop_time = 800ms

pub var level = levels.all[0]
pub var attempt = Game(levels.all[0].puzzle)

// The drummer that the pointer or the focus is on.
pub var aimed: Drummer? = none

// A pass counts at once, but is shown and heard a leg at a time. These legs have yet to land.
pub var in_flight: List<Hop> = []

pub live groove = @in_flight.first()?.before else @attempt.circle()
pub live target = @attempt.puzzle.target
pub live tempo = @attempt.puzzle.tempo
pub live is_won = @attempt.is_won() and @in_flight.is_empty()

pub live preview: List<Hop> = match @aimed {
  some(giver) if @in_flight.is_empty() and not @is_won => passing.hops(@groove, giver)
  else => []
}

pub fn aim(drummer: Drummer?) { @aimed = drummer }

pub fn pass(giver: Drummer) {
  if not @attempt.pass(giver) { return }
  settle()
  fly()
}

action fly() {
  restart if running

  @in_flight = @attempt.last_hops()
  while not @in_flight.is_empty() {
    await sleep(hop_time)
    _ = @in_flight.remove(0)
  }
}

// Drops whatever was being shown of an earlier position.
fn settle() {
  fly.stop()
  @in_flight = []
  @aimed = none
}

pub fn undo() {
  @attempt.undo()
  settle()
}

pub fn start_over() {
  @attempt = Game(@attempt.puzzle)
  settle()
}
