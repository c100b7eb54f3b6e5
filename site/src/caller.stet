// Passes the buttons' and the keys' orders to the draft if one is open, and otherwise to the game.
import ./game
import ./making
import ./rules/calls { Call }

live is_making = making.open is not none

pub live can_undo = if @is_making { making.can_undo } else { game.can_undo }
pub live has_calls = not (making.open?.history else game.current.history).is_empty()

pub live is_calling = if making.open is some(draft) {
  draft.doing == :calling
} else {
  not game.current.is_finished()
}

pub fn call(step: Call) {
  if @is_making { making.call(step) } else { game.call(step) }
}

pub fn change(index: Int, step: Call) {
  if @is_making { making.change(index, step) } else { game.change(index, step) }
}

pub fn take_back() {
  if @is_making { making.take_back() } else { game.take_back() }
}

pub fn redo() {
  if @is_making { making.redo() } else { game.redo() }
}

pub fn start_again() {
  if @is_making { making.start_again() } else { game.start_again() }
}
