// The offer to change an earlier call. Until another is chosen, it changes nothing.
import ./caller
import ./looking
import ./rules/calls { Call }

// `index` is the call's place in the history, and `present` is the call that's there now.
pub data Offer { index: Int, present: Call }

pub var offer: Offer? = none

pub fn open(index: Int, present: Call) {
  looking.end_all()
  @offer = Offer { index, present }
}

pub fn pick(step: Call) {
  Offer { index, present } = @offer else return
  if step == present { return }
  caller.obey(:change(index, step))

  // If the focus went back to the call, left and right would move it in place of calling a turn.
  Window.focus("ribbon")
}

// This has to be called whenever the dance changes too, as the offer belongs to the old one.
pub fn close() { @offer = none }
