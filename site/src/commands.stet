// The keyboard's shortcuts. Each drummer answers to their initial, and a press on one runs the same
// order.
import widgets/shortcuts { Command }
import ./drummer { Drummer }
import ./jamming
import ./playback
import ./session
import ./solving

pub type Order = pass(Drummer) | undo | play | hint | hear_target

const anywhere: List<Command<Order>> = [
  Command { id: :pass(:ada), label: "Pass from Ada", keys: "a" },
  Command { id: :pass(:bo), label: "Pass from Bo", keys: "b" },
  Command { id: :pass(:cleo), label: "Pass from Cleo", keys: "c" },
  Command { id: :pass(:dev), label: "Pass from Dev", keys: "d" },
  Command { id: :pass(:esi), label: "Pass from Esi", keys: "e" },
  Command { id: :pass(:finn), label: "Pass from Finn", keys: "f" },
  Command { id: :undo, label: "Undo", keys: "u" },
  Command { id: :play, label: "Play or pause", keys: "p" },
]

const in_a_puzzle: List<Command<Order>> = [
  Command { id: :hint, label: "Hint", keys: "h" },
  Command { id: :hear_target, label: "Hear the target", keys: "t" },
]

pub live available = if session.is_jamming { anywhere } else { anywhere + in_a_puzzle }

var listener = shortcuts.Listener()

// A key that's held down would otherwise make a stream of passes.
pub fn press(key: KeyEvent) {
  if key.repeat { return }

  // The only fields are the lists of habits, and they stop the keys that they have a use for.
  if @listener.press(KeyEvent { ..key, in_text_field: false }, @available) is some(order) {
    run(order)
  }
}

pub fn run(order: Order) {
  match order {
    :pass(giver) if session.is_jamming => jamming.make(:parts(:pass(giver)))
    :pass(giver) => solving.pass(giver)
    :undo if session.is_jamming => jamming.make(:undo)
    :undo => solving.undo()
    :play => playback.toggle()
    :hint => solving.ask_for_hint()
    :hear_target => playback.toggle_recital(:target)
  }
}
