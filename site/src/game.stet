// One attempt at a puzzle.
import ./circle { Circle }
import ./drummer { Drummer }
import ./passing { Hop }
import ./solver

// In beats a minute.
pub type Tempo = Int where 60 <= it <= 160

pub type Puzzle {
  pub readonly start: Circle,
  pub readonly target: Circle,
  pub readonly par: Size,
  pub readonly tempo: Tempo,
} where start.steps == target.steps

// The only way to make a puzzle. It works out the par, and is none if that would be over `limit`.
pub fn Puzzle.within(limit: Size, start: Circle, target: Circle, tempo: Tempo) -> Puzzle? {
  require start.steps == target.steps

  // Every puzzle can be solved in par, and "It can't be done in fewer" is true.
  claim if result is some(made) { solver.is_par(made.start, made.target, made.par) }
  claim (result is none) == solver.needs_at_least(start, target, limit + 1)
  claim if result is some(made) {
    made.start == start and made.target == target and made.tempo == tempo and made.par <= limit
  }

  route = try solver.shortest_route(start, target, limit)
  Puzzle { start, target, par: route.size, tempo }
}

pub type Hint = pass(giver: Drummer, passes_left: Int) | too_far

// Only the passes are kept. Every stage is worked out from them, so none can be out of date.
pub type Game { pub readonly puzzle: Puzzle, pub readonly passes: List<Drummer> }

pub fn Game.new(puzzle: Puzzle) -> Game { Game { puzzle, passes: [] } }

pub fn Game.circle(self) -> Circle {
  claim result == passing.followed(@puzzle.start, @passes)

  passing.after_passes(@puzzle.start, @passes)
}

// The start, and then what was playing after each pass.
pub fn Game.stages(self) -> List<Circle> {
  claim result.size == @passes.size + 1 and result[0] == @puzzle.start
  claim every i, giver in @passes { result[i + 1] == passing.after_pass(result[i], giver) }

  List.filled_by(@passes.size + 1, count => passing.after_passes(@puzzle.start, @passes[..count]))
}

pub fn Game.last_hops(self) -> List<Hop> {
  giver = @passes.last() else return []
  passing.hops(passing.after_passes(@puzzle.start, @passes[..@passes.size - 1]), giver)
}

pub fn Game.is_won(self) -> Bool {
  claim result == (passing.followed(@puzzle.start, @passes) == @puzzle.target)

  @circle() == @puzzle.target
}

// Returns false, and changes nothing, once the game has been won.
pub fn Game.pass(edit self, giver: Drummer) -> Bool {
  claim result == not old @is_won()
  claim if result { @circle() == passing.after_pass(old @circle(), giver) }
  claim if result { @passes == old @passes + [giver] and @puzzle == old @puzzle }
  claim if not result { identical(self, old self) }

  if @is_won() { return false }
  @passes.push(giver)
  true
}

pub fn Game.undo(edit self) {
  claim @passes == (old @passes)[..max(old @passes.size - 1, 0)] and @puzzle == old @puzzle

  _ = @passes.pop()
}

pub fn Game.hint(self) -> Hint {
  // The pass that's named brings the target one nearer, and the count is the fewest possible.
  claim if result is :pass(giver, passes_left) {
    solver.is_par(@circle(), @puzzle.target, passes_left)
      and solver.is_par(passing.after_pass(@circle(), giver), @puzzle.target, passes_left - 1)
  }

  // The player is told to turn back just when starting over would be quicker.
  claim (result is :too_far) == solver.needs_at_least(@circle(), @puzzle.target, @puzzle.par + 1)

  route = solver.shortest_route(@circle(), @puzzle.target, @puzzle.par) else return :too_far
  giver = route.first() else panic("a game that's won needs no hint")
  proof solver.rest_is_shortest(@circle(), @puzzle.target, route)
  :pass(giver, route.size)
}

pub fn stars(passes: Int, par: Size) -> Int {
  if passes <= par { 3 } else if passes <= par + 2 { 2 } else { 1 }
}
