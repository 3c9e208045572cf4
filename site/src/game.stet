// One attempt at a puzzle.
import ./circle { Circle }
import ./drummer { Drummer }
import ./passing { Hop }
import ./solver

// In beats a minute.
pub type Tempo = Int where 60 <= it <= 160

// Par is the fewest passes that lead from the start to the target.
pub data Puzzle { start: Circle, target: Circle, par: Size, tempo: Tempo }
  where start.steps == target.steps

pub type Hint = pass(giver: Drummer, passes_left: Int) | too_far

// Only the passes are kept. Every stage is worked out from them, so none can be out of date.
pub type Game { pub readonly puzzle: Puzzle, pub readonly passes: List<Drummer> }

pub fn Game.new(puzzle: Puzzle) -> Game { Game { puzzle, passes: [] } }

pub fn Game.circle(self) -> Circle { passing.after_passes(@puzzle.start, @passes) }

// The start, and then what was playing after each pass.
pub fn Game.stages(self) -> List<Circle> {
  List.filled_by(@passes.size + 1, count => passing.after_passes(@puzzle.start, @passes[..count]))
}

pub fn Game.last_hops(self) -> List<Hop> {
  giver = @passes.last() else return []
  passing.hops(passing.after_passes(@puzzle.start, @passes[..@passes.size - 1]), giver)
}

pub fn Game.is_won(self) -> Bool {
  claim result == (passing.followed(@puzzle.start, @passes) == @puzzle.target)

  @circle() == @puzzle.target
}

// Returns false, and changes nothing, once the game has been won.
pub fn Game.pass(edit self, giver: Drummer) -> Bool {
  claim result == not old @is_won()
  claim if result { @circle() == passing.after_pass(old @circle(), giver) }
  claim if not result { identical(self, old self) }

  if @is_won() { return false }
  @passes.push(giver)
  true
}

pub fn Game.undo(edit self) { _ = @passes.pop() }

pub fn Game.hint(self) -> Hint {
  route = solver.shortest_route(@circle(), @puzzle.target, @puzzle.par) else return :too_far
  :pass(route.first() else panic("a game that's won needs no hint"), route.size)
}

pub fn stars(passes: Int, par: Size) -> Int {
  if passes <= par { 3 } else if passes <= par + 2 { 2 } else { 1 }
}
