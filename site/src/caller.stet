// Passes the buttons' and the keys' orders to the draft if one is open, and otherwise to the game.
import ./game
import ./making
import ./rules/call_log { Order }

live is_making = making.open is not none

pub live can_undo = if @is_making { making.can_undo } else { game.can_undo }
pub live has_calls = not (making.open?.history else game.current.history).is_empty()

pub live is_calling = if making.open is some(draft) {
  draft.doing == :calling
} else {
  not game.current.is_finished()
}

pub fn obey(order: Order) {
  if @is_making { making.obey(order) } else { game.obey(order) }
}
