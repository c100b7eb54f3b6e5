// Telling a click from a drag.
import ../rules/green { Spot }
import ../rules/setup { Setup }
import ./aim { Aim }

// A hand may slip by this many pixels in a click.
const slip = 5.0

// A browser may send a click after a drag too, and that must press nothing. So a drag ends as
// `dropped`, since a click that comes while it's `idle` is taken for one with no pointer.
pub type Gesture = idle | pressing(from: Aim, x: F64, y: F64) | dragging(from: Spot?) | dropped

pub fn Gesture.press(edit self, pointer: PointerEvent, at: Aim) {
  self = if pointer.button == 0 { :pressing(at, pointer.x, pointer.y) } else { :idle }
}

// A press becomes a drag once the pointer has gone somewhere else, even if it then comes back.
pub fn Gesture.follow(edit self, pointer: PointerEvent, now: Aim, start: Setup) {
  :pressing(from, x, y) = self else return
  is_slip = max((pointer.x - x).abs(), (pointer.y - y).abs()) <= slip
  if not is_slip and has_left(from, now, start) { self = :dragging(from.seen) }
}

// Going from a hat to the spot that it's drawn over is a drag too.
fn has_left(from: Aim, now: Aim, start: Setup) -> Bool {
  has_dancer = from.seen is some(spot) and start.dancer_at(spot) is not none
  now.under != from.under or has_dancer and now.seen != from.seen
}

// If this ends a drag, returns the spot where that began. A press goes on until its click.
pub fn Gesture.let_go(edit self) -> Spot? {
  :dragging(from) = self else return none
  self = :dropped
  from
}

// If this ends a press that never became a drag, returns what was pressed.
pub fn Gesture.click(edit self) -> Aim? {
  :pressing(from, _, _) = replace(edit self, :idle) else return none
  from
}
