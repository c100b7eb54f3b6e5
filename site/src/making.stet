// The dance that is being made. It has calls of its own, and leaves the game's as they were.
import storage
import ./adding
import ./changing
import ./game
import ./looking
import ./rules/call_log { CallLog, Order }
import ./rules/draft { Draft, Task }
import ./rules/puzzle
import ./rules/setup { Edit }
import ./saved
import ./show
import ./sound

live stored = storage.slot<Draft?>(
  "dancers-a-beat-behind.draft",
  none,
  area: :session,
  shows_notice: false,
  on.outside_change: reload_log(),
)

pub live has_draft = @stored.value is not none

// The draft, while it's on the page in place of the game.
pub live open: Draft? = if @stored.value?.is_open == true { @stored.value } else { none }

// The draft's calls, with the undo and redo that aren't saved with it. They last until another
// draft begins, even while this one is set aside.
var log = CallLog(@stored.value?.history else [])

pub live can_undo = @log.can_undo()

// This is true when the latest order was a call, which is then animated.
pub var is_moving = false

// Why the latest edit or call was refused, if it was.
pub var refusal: Text? = none

pub fn begin() {
  @log = CallLog([])
  switch_to(Draft { start: setup.of(game.piece.figure) })
}

pub fn resume() {
  switch_to(Draft { ..(@stored.value else return), is_open: true })
}

pub fn set_aside() { switch_to(Draft { ..(@open else return), is_open: false }) }

pub fn give_up() { switch_to(none) }

pub fn turn_to(doing: Task) { switch_to(Draft { ..(@open else return), doing }) }

// Returns false if the edit is refused. The calls stay, and are danced afresh on the new green.
pub fn set_out(wanted: Edit) -> ignorable Bool {
  current = @open else return false
  var start = copy current.start
  if start.apply(wanted) is some(fault) {
    @refusal = fault.sentence()
    return false
  }

  save(Draft { ..current, start })
  true
}

pub fn clear_refusal() { @refusal = none }

// Unlike a dance, a draft has no formation to end at, but it can be full.
pub fn obey(order: Order) {
  current = @open else return
  if order is :call(_) and current.is_full() {
    @refusal = "A dance can have no more than {puzzle.most_calls} calls."
    return
  }

  if not @log.obey(order, current.dance()) { return }
  next = Draft { ..current, history: @log.calls }
  is_call = order is :call(_)
  if is_call { sound.play_latest_beat(next.dance()) }
  save(next)
  @is_moving = is_call
}

pub fn set_title(title: Str) { save(Draft { ..(@open else return), title }) }

pub fn keep() {
  current = @open else return
  if current.objection() is none { adding.add(current.puzzle(), :draft) }
}

// The draft stays if it has changed while par was worked out, or if the browser couldn't save it.
pub fn note_kept(kept: puzzle.Puzzle) {
  if @stored.value?.puzzle() == kept and not saved.has_unsaved_pieces { give_up() }
}

// After Back or Forward, the slot has the draft as another page of the tab left it.
fn reload_log() {
  @log = CallLog(@stored.value?.history else [])
  clear_stage()
}

// The buttons are replaced, and then nothing is heard to leave them.
fn switch_to(next: Draft?) {
  looking.end_all()
  show.pause()
  save(next)
  Window.scroll("html", 0, 0)
}

fn save(next: Draft?) {
  @stored.set(next)
  clear_stage()
}

// The animation, the refusal and the offer all belong to the draft as it was.
fn clear_stage() {
  @is_moving = false
  @refusal = none
  changing.close()
}
