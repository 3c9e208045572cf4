// Says in words what a pass does, what to try next, and whose locks are in the way.
import ./drummer { Drummer, drummer_count }
import ./game { Hint }
import ./passing { Leg }

pub fn describe(legs: [Leg]) -> Text {
  last = legs.last() else return ""
  silenced = legs[..legs.size - 1].map(leg => leg.receiver)
  opening = match silenced {
    [] => ""
    [only] => "{only.label} falls silent and sends it on. "
    else => "{names(silenced)} fall silent and send it on. "
  }

  closing = if legs.size == drummer_count { " That's a full lap." } else { "" }
  "{opening}{outcome(last)}{closing}"
}

pub fn advise(hint: Hint) -> Text {
  match hint {
    :pass(giver, 1) => "A pass from {giver.label} will finish it."
    :pass(giver, passes_left) => "You're {passes_left} passes away. Begin with {giver.label}."
    :too_far => "You're farther away than when you began. Undo, or start over."
  }
}

pub fn refusal(locked: [Drummer]) -> Text {
  subject = if locked is [only] { "{only.label} is" } else { "{names(locked)} are" }
  "{subject} locked, so nothing has changed."
}

fn names(drummers: [Drummer]) -> Text {
  labels = drummers.map(drummer => drummer.label)
  "{labels[..labels.size - 1].join(", ")} and {labels[labels.size - 1]}"
}

fn outcome(leg: Leg) -> Text {
  name = leg.receiver.label
  if leg.sent.is_silent() { return "There are no hits to hand on, so nothing changes." }
  if leg.silences() { return "{name} falls silent." }

  lost = leg.incoming().hits().count(step => leg.own().has_hit(step))
  gained = leg.sent.hits().size - lost
  change = match (gained, lost) {
    (_, 0) => "gains {gained.with_noun("hit")}"
    (0, _) => "loses {lost.with_noun("hit")}"
    else => "gains {gained.with_noun("hit")} but loses {lost}"
  }

  timing = if leg.habit == 0 { "on time" } else { "{leg.habit.with_noun("step")} late" }
  "{name} takes it {timing}, and {change}."
}
