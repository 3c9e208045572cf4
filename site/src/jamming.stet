// Every change that the player makes to the jam goes through `make`, which decides whether it
// starts the music, lands a pass or can be refused.
import widgets/toasts
import ./circle { Circle }
import ./commentary
import ./draft { Draft, Locked }
import ./drummer { Drummer }
import ./flight
import ./game { Puzzle, Tempo }
import ./habits { Habits }
import ./jam
import ./passing
import ./pattern { Steps }
import ./playback
import ./session

pub type Change = parts(PartChange) | lock(Drummer) | undo | habits(Habits) | tempo(Tempo)

pub type PartChange =
  | square(drummer: Drummer, step: Int)
  | clear
  | start_from(Puzzle)
  | meter(Steps)
  | pass(giver: Drummer)

pub fn make(change: Change) {
  before = jam.draft
  match change {
    // Only these start the music, and only these can be refused. Unless one is refused, it lands a
    // pass that's in the air.
    :parts(part_change) => {
      playback.play_unless_paused()
      after = changed(before, part_change) catch locked {
        return toasts.show(commentary.refusal(locked.drummers))
      }

      jam.step_to(after)
      session.skip_to_present()
      if part_change is :pass(giver) {
        flight.set_off(passing.legs(before.groove(), before.habits, giver))
      }
    }

    // These land a pass only if they get in its way.
    :lock(drummer) => {
      jam.step_to(Draft { ..before, locks: before.locks.toggled(drummer) })
      session.skip_to_present_unless_pass_flies_on()
    }
    :undo => {
      jam.take_back()
      session.skip_to_present_unless_pass_flies_on()
    }

    // These never land a pass.
    :habits(habits) => jam.step_to(Draft { ..before, habits })
    :tempo(tempo) => jam.set_tempo(tempo)
  }
}

fn changed(draft: Draft, change: PartChange) -> Draft fails Locked {
  (groove, habits) = (draft.groove(), draft.habits)
  match change {
    :square(drummer, step) => draft.rewritten(with_square_turned(groove, drummer, step), habits)
    :clear => draft.rewritten(draft.cleared_groove(), habits)
    :start_from(puzzle) => draft.rewritten(draft.filled_from(puzzle.target), puzzle.habits)
    :meter(steps) => draft.in_meter(steps)
    :pass(giver) => draft.rewritten(passing.after_pass(groove, habits, giver), habits)
  }
}

// A pass that's in the air counts already, and may have turned this step over before the square
// shows it.
fn with_square_turned(groove: Circle, drummer: Drummer, step: Int) -> Circle {
  part = groove.part(drummer)
  is_as_shown = part.has_hit(step) == session.groove.part(drummer).has_hit(step)
  if is_as_shown { groove.with_part(drummer, part.toggled(step)) } else { groove }
}
