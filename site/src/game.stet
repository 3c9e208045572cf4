// One attempt at a puzzle.
import ./circle { Circle }
import ./drummer { Drummer }
import ./habits { Habits }
import ./passing { Leg }
import ./solver

// In beats a minute.
pub type Tempo = Int where 60 <= it <= 160

pub type Puzzle {
  pub readonly start: Circle,
  pub readonly target: Circle,
  pub readonly habits: Habits,
  pub readonly par: Size,
  pub readonly tempo: Tempo,
} where start.steps == target.steps

// The only way to make a puzzle. It works out the par, and is none if that would be over `limit`.
pub fn Puzzle.within(
  limit: Size,
  start: Circle,
  target: Circle,
  habits: Habits,
  tempo: Tempo,
) -> Puzzle? {
  require start.steps == target.steps

  // Every puzzle can be solved in par, and "It can't be done in fewer" is true.
  claim if result is some(made) {
    solver.is_par(made.start, made.target, made.habits, made.par)
  }

  claim (result is none) == solver.needs_at_least(start, target, habits, limit + 1)
  claim if result is some(made) {
    made.start == start
      and made.target == target
      and made.habits == habits
      and made.tempo == tempo
      and made.par <= limit
  }

  route = try solver.shortest_route(start, target, habits, limit)
  Puzzle { start, target, habits, par: route.size, tempo }
}

pub type Hint = pass(giver: Drummer, passes_left: Int) | too_far

// Only the passes are kept. Every stage is worked out from them, so none can be out of date.
pub type Game { pub readonly puzzle: Puzzle, pub readonly passes: List<Drummer> }

pub fn Game.new(puzzle: Puzzle) -> Game { Game { puzzle, passes: [] } }

pub fn Game.circle(self) -> Circle {
  claim result == passing.followed(@puzzle.start, @puzzle.habits, @passes)

  passing.after_passes(@puzzle.start, @puzzle.habits, @passes)
}

// The start, and then what was playing after each pass.
pub fn Game.stages(self) -> List<Circle> {
  claim result.size == @passes.size + 1 and result[0] == @puzzle.start
  claim every i, giver in @passes {
    result[i + 1] == passing.after_pass(result[i], @puzzle.habits, giver)
  }

  List.filled_by(
    @passes.size + 1,
    count => passing.after_passes(@puzzle.start, @puzzle.habits, @passes[..count]),
  )
}

pub fn Game.last_legs(self) -> List<Leg> {
  giver = @passes.last() else return []
  before = passing.after_passes(@puzzle.start, @puzzle.habits, @passes[..@passes.size - 1])
  passing.legs(before, @puzzle.habits, giver)
}

pub fn Game.is_won(self) -> Bool {
  claim result == (passing.followed(@puzzle.start, @puzzle.habits, @passes) == @puzzle.target)

  @circle() == @puzzle.target
}

// Returns false, and changes nothing, once the game has been won.
pub fn Game.pass(edit self, giver: Drummer) -> Bool {
  claim result == not old @is_won()
  claim if result {
    @circle() == passing.after_pass(old @circle(), @puzzle.habits, giver)
  }

  claim if result { @passes == old @passes + [giver] and @puzzle == old @puzzle }
  claim if not result { identical(self, old self) }

  if @is_won() { return false }
  @passes.push(giver)
  true
}

pub fn Game.undo(edit self) {
  claim @passes == (old @passes)[..max(old @passes.size - 1, 0)] and @puzzle == old @puzzle

  _ = @passes.pop()
}

pub fn Game.hint(self) -> Hint {
  spec target = @puzzle.target
  spec habits = @puzzle.habits

  // The pass that's named brings the target one nearer, and the count is the fewest possible.
  claim if result is :pass(giver, passes_left) {
    solver.is_par(@circle(), target, habits, passes_left)
      and solver.is_par(
        passing.after_pass(@circle(), habits, giver),
        target,
        habits,
        passes_left - 1,
      )
  }

  // The player is told to turn back just when starting over would be quicker.
  claim (result is :too_far) == solver.needs_at_least(@circle(), target, habits, @puzzle.par + 1)

  route = solver.shortest_route(@circle(), @puzzle.target, @puzzle.habits, @puzzle.par)
    else return :too_far
  giver = route.first() else panic("a game that's won needs no hint")
  proof solver.rest_is_shortest(@circle(), target, habits, route)
  :pass(giver, route.size)
}

pub fn stars(passes: Int, par: Size) -> Int {
  if passes <= par { 3 } else if passes <= par + 2 { 2 } else { 1 }
}
