// A homemade puzzle lives in its address, so that it can be sent to a friend.
import ./circle { Circle }
import ./game { Puzzle, Tempo }
import ./habits { Habits, usual_habits }
import ./solver

// This bounds the search that a link can set off.
pub const max_par = 7

// Rests are written as o, since a chat program may take dots for the end of a sentence.
pub fn encode(puzzle: Puzzle) -> Text {
  code = "{puzzle.start.notation()}_{puzzle.target.notation()}_{puzzle.tempo}".replace(".", "o")
  if puzzle.habits == usual_habits { code } else { "{code}_{puzzle.habits.notation()}" }
}

// Anyone can write a link, so its par is worked out afresh. It's none unless it can be solved.
pub fn decode(code: Str) -> Puzzle? {
  claim if result is some(puzzle) {
    1 <= puzzle.par <= 7 and solver.is_par(puzzle.start, puzzle.target, puzzle.habits, puzzle.par)
  }

  notation = code.replace("o", ".")
  parts = notation.split('_').list()
  [start_text, target_text, tempo_text, ..] = parts else return none
  habits = match parts[3..] {
    [] => usual_habits
    [habits_text] => try Habits.parse(habits_text)
    else => return none
  }

  start = try Circle.parse(start_text)
  target = try Circle.parse(target_text)
  tempo = try Tempo.of(try tempo_text.to_int())
  if start.steps != target.steps or start == target { return none }

  Puzzle.within(max_par, start, target, habits, tempo)
}
