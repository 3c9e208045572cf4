// Makes a puzzle out of any groove, by running passes backward from it.
import random
import ./circle { Circle }
import ./drummer { Drummer }
import ./game { Puzzle, Tempo }
import ./habits { Habits }
import ./passing
import ./pattern { Pattern }
import ./solver

// The par of the easiest scramble.
pub const min_par = 3

// A scramble is only called too hard if the easiest would work.
pub type Outcome = made(Puzzle) | too_hard | impossible

pub fn attempt(target: Circle, habits: Habits, tempo: Tempo, passes: Size, seed: Int) -> Outcome {
  if puzzle_for(target, habits, tempo, passes, seed) is some(puzzle) { return :made(puzzle) }
  if puzzle_for(target, habits, tempo, min_par, seed) is none { :impossible } else { :too_hard }
}

// It's none for silence, and if no start is that far from the target.
pub fn puzzle_for(
  target: Circle,
  habits: Habits,
  tempo: Tempo,
  passes: Size,
  seed: Int,
) -> Puzzle? {
  claim if result is some(made) {
    made.target == target and made.habits == habits and made.tempo == tempo
  }

  // Nobody is handed a puzzle that can't be solved, or is easier or harder than asked.
  claim if result is some(made) {
    made.par == passes and solver.is_par(made.start, target, habits, passes)
  }

  if target.is_silent() { return none }
  var search = Search { target, habits, passes, rng: random.new(seed) }
  start = try search.start_behind(target, 0)
  Puzzle.within(passes, start, target, habits, tempo)
}

// It goes depth first. A solo can have hundreds of circles just before it, and listing all that lie
// seven passes behind those would take far too long.
type Search {
  target: Circle,
  habits: Habits,
  passes: Size,
  rng: random.Rng,

  // Circles that have been tried in vain, each with its par.
  dead_ends: Set<(Circle, Int)> = Set(),
}

// Walks on backward from a circle whose par is `par`, in every way that adds one to it.
fn Search.start_behind(edit self, circle: Circle, par: Size) -> Circle? {
  if par == @passes { return circle }
  if @dead_ends.has((circle, par)) { return none }

  var choices = Drummer.all.flat_map(giver => before_pass(circle, @habits, giver))
  @rng.shuffle(edit choices)
  for earlier in choices {
    has_shortcut = solver.shortest_route(earlier, @target, @habits, par) is not none
    if not has_shortcut and @start_behind(earlier, par + 1) is some(start) { return start }
  }

  @dead_ends.add((circle, par))
  none
}

// All that could have been playing, if `giver`'s pass has just changed it to `circle`.
fn before_pass(circle: Circle, habits: Habits, giver: Drummer) -> List<Circle> {
  is_lap = Drummer.all.all(other => other == giver or circle.part(other).is_silent())
  own = circle.part(giver)
  guesses: List<Pattern> = if is_lap { before_lap(own, habits) } else { [own] }
  guesses
    .map(sent => taken_back(circle, habits, giver, sent))
    .filter(earlier => passing.after_pass(earlier, habits, giver) == circle)
}

// Merging a pattern again takes it out. Anyone who's silent must have sent it on.
fn taken_back(circle: Circle, habits: Habits, giver: Drummer, sent: Pattern) -> Circle {
  var hop = passing.hop_to(giver.ahead(1), habits, sent, circle)
  while hop.own().is_silent() and hop.receiver != giver {
    hop = passing.hop_to(hop.receiver.ahead(1), habits, hop.incoming(), hop.after())
  }

  hop.after()
}

// Every pattern that becomes `home` when it's merged with itself, a lap late. How many there are
// depends on the factors that the lap shares with the bar, and it's quick enough to try them all.
fn before_lap(home: Pattern, habits: Habits) -> List<Pattern> {
  lap_delay = habits.by_seat.sum()
  Pattern.all(home.steps).filter(sent => sent.merged(sent.delayed(lap_delay)) == home)
}
