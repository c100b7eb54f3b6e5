// The keyboard's shortcuts.
import widgets/shortcuts { Command }
import ./game
import ./rules/calls { Call }

pub type Order = call(Call) | hint | undo | redo | start_again

const calling: List<Command<Order>> = [
  Command { id: :call(:hop), label: "Hop", keys: "up" },
  Command { id: :call(:back), label: "Hop back", keys: "down" },
  Command { id: :call(:left), label: "Turn left", keys: "left" },
  Command { id: :call(:right), label: "Turn right", keys: "right" },
  Command { id: :hint, label: "Hint", keys: "h" },
]

const correcting: List<Command<Order>> = [
  Command { id: :undo, label: "Undo", keys: "z" },
  Command { id: :redo, label: "Redo", keys: "y" },
  Command { id: :start_again, label: "Start again", keys: "r" },
]

pub const all = calling + correcting

// These do the same as two of the above, for hands that are used to them.
const habits: List<Command<Order>> = [
  Command { id: :undo, label: "Undo", keys: "mod+z" },
  Command { id: :redo, label: "Redo", keys: "mod+shift+z" },
]

var listener = shortcuts.Listener()

// Once the dance is over, the arrow keys are left to the page.
live commands = habits + (if game.current.is_finished() { correcting } else { all })

pub fn press(event: KeyEvent) {
  order = @listener.press(event, @commands) else return
  match order {
    // Every call counts, so a key that's held down makes just one.
    :call(step) => if not event.repeat { game.call(step) }
    :hint => game.ask_for_hint()
    :undo => game.take_back()
    :redo => game.redo()
    :start_again => game.start_again()
  }
}
