// The keyboard's shortcuts.
import widgets/shortcuts { Command }
import ./caller
import ./changing
import ./game
import ./looking
import ./making
import ./rules/calls { Call }

pub type Shortcut = call(Call) | preview(Call) | hint | undo | redo | start_again

const calling: List<Command<Shortcut>> = [
  Command { id: :call(:hop), label: "Hop", keys: "up" },
  Command { id: :call(:back), label: "Hop back", keys: "down" },
  Command { id: :call(:left), label: "Turn left", keys: "left" },
  Command { id: :call(:right), label: "Turn right", keys: "right" },
  Command { id: :preview(:hop), label: "Preview a hop", keys: "shift+up" },
  Command { id: :preview(:back), label: "Preview a hop back", keys: "shift+down" },
  Command { id: :preview(:left), label: "Preview a left turn", keys: "shift+left" },
  Command { id: :preview(:right), label: "Preview a right turn", keys: "shift+right" },
]

const hinting: List<Command<Shortcut>> = [Command { id: :hint, label: "Hint", keys: "h" }]

const correcting: List<Command<Shortcut>> = [
  Command { id: :undo, label: "Undo", keys: "z" },
  Command { id: :redo, label: "Redo", keys: "y" },
  Command { id: :start_again, label: "Start again", keys: "r" },
]

pub const all = calling + hinting + correcting

// These do the same as two of the above, for hands that are used to them.
const habits: List<Command<Shortcut>> = [
  Command { id: :undo, label: "Undo", keys: "mod+z" },
  Command { id: :redo, label: "Redo", keys: "mod+shift+z" },
]

table call_of_arrow(key: Str) -> Call? {
  "ArrowUp"    => :hop
  "ArrowDown"  => :back
  "ArrowLeft"  => :left
  "ArrowRight" => :right
  else         => none
}

var listener = shortcuts.Listener()

// The calls whose arrow keys are down, the earliest first.
var held = List<Call>()

// Whether a call's button that gets the focus was reached by Tab, and not by a click or a tap.
pub var is_tabbing = false

// Once the dance is over, or while a green is set out, the arrow keys are left to the page.
live commands: List<Command<Shortcut>> = match making.open?.doing {
  none => habits + (if game.current.is_finished() { correcting } else { all })
  some(:calling) => habits + calling + correcting
  some(:setting_out) => []
}

pub fn press(event: KeyEvent) {
  if event.key == "Tab" and not (event.alt or event.ctrl or event.meta) { @is_tabbing = true }
  if event.in_text_field or changing.offer is not none { return }
  if event.key == "Shift" {
    for step in @held { looking.begin(:arrow_key, step) }
  }

  shortcut = @listener.press(event, @commands) else return
  match shortcut {
    // Every call counts, so a key that's held down makes just one, and none if it began as a
    // preview.
    :call(step) => if not event.repeat and not @held.has(step) {
      @held.push(step)
      caller.obey(:call(step))
    }
    :preview(step) => {
      if not @held.has(step) { @held.push(step) }
      looking.begin(:arrow_key, step)
    }
    :hint => game.ask_for_hint()
    :undo => caller.obey(:undo)
    :redo => caller.obey(:redo)
    :start_again => caller.obey(:start_again)
  }
}

pub fn release(event: KeyEvent) {
  if call_of_arrow(event.key) is some(step) { let_go(step) }
  if not event.shift {
    for step in @held { looking.end(:arrow_key, step) }
  }
}

pub fn stop_tabbing() { @is_tabbing = false }

fn let_go(step: Call) {
  @held.retain(other => other != step)
  looking.end(:arrow_key, step)
}

// A key that's let go in another window is never reported.
task let_go_on_leaving {
  loop {
    await Window.wait_for(["blur"])
    for step in Call.all { let_go(step) }
  }
}
