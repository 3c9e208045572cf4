// Makes a puzzle out of any groove, by running passes backward from it.
import random
import ./circle { Circle }
import ./drummer { Drummer, drummer_count }
import ./game { Puzzle, Tempo }
import ./habits { Habits }
import ./link
import ./passing
import ./pattern { Pattern }
import ./solver

part scramble_proof

// A link holds no harder puzzle than this.
pub type Par = Int where 1 <= it <= link.max_par

// The par of the easiest scramble.
pub const min_par = 3

pub type Outcome = made(Puzzle) | too_hard | impossible

pub fn attempt(target: Circle, habits: Habits, tempo: Tempo, passes: Par, seed: Int) -> Outcome {
  claim if result is :made(puzzle) {
    puzzle.target == target and puzzle.habits == habits and puzzle.par == passes
  }

  claim (result is :made(_)) == (not target.is_silent() and has_start(target, habits, passes))

  // Nobody is told to try an easier one in vain, or to give up on a groove that Easy would take.
  claim if result is not :made(_) {
    (result is :too_hard) == (not target.is_silent() and has_start(target, habits, min_par))
  }

  if puzzle_for(target, habits, tempo, passes, seed) is some(puzzle) { return :made(puzzle) }
  if puzzle_for(target, habits, tempo, min_par, seed) is none { :impossible } else { :too_hard }
}

pub fn puzzle_for(target: Circle, habits: Habits, tempo: Tempo, passes: Par, seed: Int) -> Puzzle? {
  claim if result is some(made) {
    made.target == target and made.habits == habits and made.tempo == tempo
  }

  // Nobody is handed a puzzle that can't be solved, or is easier or harder than asked.
  claim if result is some(made) {
    made.par == passes and solver.is_par(made.start, target, habits, passes)
  }

  // It's refused only for silence, or if no start is that far from the target.
  claim (result is none) == (target.is_silent() or not has_start(target, habits, passes))

  if target.is_silent() { return none }
  proof any_start_is_behind(target, habits, passes)
  var search = Search { target, habits, passes, rng: random.new(seed) }
  start = try search.start_behind(target, 0)
  Puzzle.within(passes, start, target, habits, tempo)
}

// It goes depth first. A solo can have hundreds of circles just before it, and listing all that lie
// seven passes behind those would take far too long.
type Search {
  target: Circle,
  habits: Habits,
  passes: Par,
  rng: random.Rng,

  // Circles that have been tried in vain, each with its par.
  dead_ends: Set<(Circle, Int)> = Set(),
}
  claim every circle: Circle {
    every par: Int {
      if @dead_ends.has((circle, par)) { not leads_back(@target, @habits, @passes, circle, par) }
    }
  }

// Walks on backward from a circle whose par is `par`, in every way that adds one to it.
fn Search.start_behind(edit self, circle: Circle, par: Size) -> Circle? {
  proved require par <= @passes and solver.is_par(circle, @target, @habits, par)
  claim @target == old @target and @habits == old @habits and @passes == old @passes
  claim if result is some(start) { solver.is_par(start, @target, @habits, @passes) }
  claim if result is none { not leads_back(@target, @habits, @passes, circle, par) }

  if par == @passes { return circle }
  if @dead_ends.has((circle, par)) { return none }

  var choices = Drummer.all.flat_map(giver => before_pass(circle, @habits, giver))
  @rng.shuffle(edit choices)
  prove every earlier: Circle {
    choices.has(earlier) == any giver: Drummer { before_pass(circle, @habits, giver).has(earlier) }
  }

  for tried, earlier in choices {
    invariant every other in choices[..tried] {
      not solver.needs_at_least(other, @target, @habits, par + 1)
        or not leads_back(@target, @habits, @passes, other, par + 1)
    }

    if solver.shortest_route(earlier, @target, @habits, par) is not none { continue }
    proof solver.adds_one(earlier, circle, @target, @habits, par + 1)
    if @start_behind(earlier, par + 1) is some(start) { return start }
  }

  @dead_ends.add((circle, par))
  none
}

// All that could have been playing, if `giver`'s pass has just changed it to `circle`.
fn before_pass(circle: Circle, habits: Habits, giver: Drummer) -> List<Circle> {
  claim every earlier in result { passing.after_pass(earlier, habits, giver) == circle }
  claim every earlier: Circle {
    if earlier != circle and passing.after_pass(earlier, habits, giver) == circle {
      result.has(earlier)
    }
  }

  is_lap = Drummer.all.all(other => other == giver or circle.part(other).is_silent())
  own = circle.part(giver)
  guesses: List<Pattern> = if is_lap { before_lap(own, habits) } else { [own] }
  prove every earlier: Circle {
    if earlier != circle and passing.after_pass(earlier, habits, giver) == circle {
      guesses.has(earlier.part(giver))
        and taken_back(circle, habits, giver, earlier.part(giver)) == earlier
    }
  } by {
    is_guessed(earlier, habits, giver)
    comes_back(earlier, habits, giver)
  }

  guesses
    .map(sent => taken_back(circle, habits, giver, sent))
    .filter(earlier => passing.after_pass(earlier, habits, giver) == circle)
}

// Merging a pattern again takes it out. Anyone who's silent must have sent it on.
fn taken_back(circle: Circle, habits: Habits, giver: Drummer, sent: Pattern) -> Circle {
  proved require sent.steps == circle.steps
  claim is_taken_back(result, circle, habits, giver, sent, 6)

  var earlier = circle, incoming = sent
  for far in 1..=drummer_count {
    invariant incoming == passing.carried(sent, habits, giver, far - 1)
    invariant is_taken_back(earlier, circle, habits, giver, sent, far - 1)
    invariant are_silent_before(circle, giver, min(far, 6))

    receiver = giver.ahead(far)
    incoming = incoming.delayed(habits.of(receiver))
    earlier = earlier.with_part(receiver, circle.part(receiver).merged(incoming))
    if not circle.part(receiver).is_silent() { break }
  }

  earlier
}

// Every pattern that becomes `home` when it's merged with itself, a lap late. How many there are
// depends on the factors that the lap shares with the bar, and it's quick enough to try them all.
fn before_lap(home: Pattern, habits: Habits) -> List<Pattern> {
  claim every sent: Pattern {
    result.has(sent)
      == (sent.steps == home.steps and sent.merged(sent.delayed(habits.by_seat.sum())) == home)
  }

  lap_delay = habits.by_seat.sum()
  Pattern.all(home.steps).filter(sent => sent.merged(sent.delayed(lap_delay)) == home)
}
