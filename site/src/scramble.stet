// Makes a puzzle out of any groove, by running passes backward from it.
import random
import ./circle { Circle }
import ./drummer { Drummer }
import ./game { Puzzle, Tempo }
import ./habits { usual_habits }
import ./passing
import ./pattern { Pattern }
import ./solver

const lap_delay = Drummer.all.sum(drummer => Int(usual_habits.of(drummer)))

// Its par is `passes`, unless no start is that far from the target, and then it's as high as it can
// be. It's none for silence, and for a groove that no pass leads to.
pub fn puzzle_for(target: Circle, tempo: Tempo, passes: Size, seed: Int) -> Puzzle? {
  claim if result is some(made) { made.target == target and made.tempo == tempo }

  // Nobody is handed a puzzle that can't be solved, or is solved already, or is harder than asked.
  claim if result is some(made) {
    1 <= made.par <= passes and solver.is_par(made.start, target, made.habits, made.par)
  }

  if target.is_silent() { return none }
  starts = farthest_starts(target, passes)
  var rng = random.new(seed)
  start = starts[rng.below(starts.size)]
  if start == target { return none }
  Puzzle.within(passes, start, target, usual_habits, tempo)
}

// Searches breadth first, since a single walk backward can run into a dead end.
fn farthest_starts(target: Circle, passes: Size) -> List<Circle> {
  var seen = Set.of([target])
  var starts: List<Circle> = [target]
  for _ in 0..passes {
    var farther = List<Circle>()
    for circle in starts {
      for giver in Drummer.all {
        for earlier in before_pass(circle, giver) {
          if seen.has(earlier) { continue }
          seen.add(earlier)
          farther.push(earlier)
        }
      }
    }

    if farther.is_empty() { break }
    starts = farther
  }

  starts
}

// All that could have been playing, if `giver`'s pass has just changed it to `circle`.
fn before_pass(circle: Circle, giver: Drummer) -> List<Circle> {
  is_lap = Drummer.all.all(other => other == giver or circle.part(other).is_silent())
  own = circle.part(giver)
  guesses: List<Pattern> = if is_lap { before_lap(own) } else { [own] }
  guesses
    .map(sent => taken_back(circle, giver, sent))
    .filter(earlier => passing.after_pass(earlier, usual_habits, giver) == circle)
}

// Merging a pattern again takes it out. Anyone who's silent must have sent it on.
fn taken_back(circle: Circle, giver: Drummer, sent: Pattern) -> Circle {
  var hop = passing.hop_to(giver.ahead(1), usual_habits, sent, circle)
  while hop.own().is_silent() and hop.receiver != giver {
    hop = passing.hop_to(hop.receiver.ahead(1), usual_habits, hop.incoming(), hop.after())
  }

  hop.after()
}

// Guesses at the pattern that became `home` when it was merged with itself, a lap late. Whether its
// first step has a hit decides the step a lap later, and so on through the whole bar.
fn before_lap(home: Pattern) -> List<Pattern> {
  [false, true].map(begins_with_hit => {
    var sent = Pattern.silence(home.steps), step = 0, is_hit = begins_with_hit
    for _ in 0..home.steps {
      if is_hit { sent = sent.toggled(step) }
      step = (step + lap_delay) % home.steps
      is_hit = is_hit != home.has_hit(step)
    }

    sent
  })
}
