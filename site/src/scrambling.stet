// Scrambles the jam into a puzzle, and opens that.
import widgets/toasts
import ./address
import ./background
import ./game { Puzzle }
import ./jam
import ./scramble { Par }
import ./session
import ./solving

pub action make_puzzle(passes: Par) {
  skip if running

  (target, habits, tempo) = (jam.groove, jam.habits, jam.tempo)
  seed = Random.below(1_000_000_000)
  outcome = await background.run(() => scramble.attempt(target, habits, tempo, passes, seed))
  if not session.is_jamming { return }
  match outcome {
    :made(puzzle) => open(puzzle)
    :too_hard => toasts.show("No start is that far from this groove. Try an easier scramble.")
    :impossible => toasts.show(
      "This can't be scrambled. Change the groove or the habits. It helps if two drummers play."
    )
  }
}

fn open(puzzle: Puzzle) {
  address.go_to(puzzle)
  session.set_jamming(false)

  // If this is the puzzle that was open already, the address hasn't changed to restart it.
  solving.start_over()
}
