// The dance that is being called.
import extra/undo
import ./rules/calls { Call }
import ./rules/dance
import ./rules/hint { Hint }
import ./rules/programme { Piece }
import ./saved
import ./show
import ./sound

// The player gets this long to enjoy the formation, before the dance is shown from the top.
const applause = 1800ms

pub var piece: Piece = saved.latest_piece()

// The calls are all that's stored. Every position and lag is worked out from them.
var history: List<Call> = []
var changes = undo.History<List<Call>>.new()

pub live current = dance.replay(@piece.figure, @history)
pub live can_undo = @changes.can_undo()
pub live can_redo = @changes.can_redo()

// This is true when the latest change was a call, which is then animated.
pub var is_moving = false

// The call whose button the pointer is resting on.
pub var considered: Call? = none

// A hint lasts until the dance changes.
pub var offered: Hint? = none

// This is true while the dance is one that came in a link, and isn't the player's own.
pub var is_from_link = false

pub fn call(step: Call) {
  if @current.is_finished() { return }
  @changes.change(edit @history, it => it.push(step))
  @is_moving = true
  @offered = none
  sound.play_latest_beat(@current)
  if @current.is_finished() {
    // The buttons go away, so the pointer will never be heard to leave them.
    @considered = none
    saved.record(@piece, @current)
    show.play(applause)
  }
}

pub fn consider(step: Call?) { @considered = step }

pub fn ask_for_hint() { @offered = hint.for_dance(@current, @piece.par) }

pub fn take_back() {
  if @changes.undo(edit @history) { settle() }
}

pub fn redo() {
  if @changes.redo(edit @history) { settle() }
}

pub fn start_again() {
  if @is_from_link { return open(@piece) }
  @changes.change(edit @history, it => it.clear())
  settle()
}

// Choosing the piece that's already under way leaves its calls alone.
pub fn open(chosen: Piece) {
  if chosen.id != @piece.id or @current.is_finished() { load(chosen, []) }
  saved.note_visit(chosen)
}

// Performs a dance that was finished earlier.
pub fn watch(chosen: Piece, calls: [Call]) {
  load(chosen, calls)
  show.play(0s)
}

// Someone else's dance waits at the start, so that it isn't given away to one who'd rather try it.
pub fn receive(chosen: Piece, calls: [Call]) {
  load(chosen, calls)
  @is_from_link = true
  show.seek(0)
}

fn load(chosen: Piece, calls: [Call]) {
  @piece = chosen
  @history = calls
  @changes.clear()
  @is_from_link = false
  settle()
}

fn settle() {
  @is_moving = false
  @offered = none

  // Undo and redo can finish a dance too, and take the buttons from under the pointer.
  if @current.is_finished() { @considered = none }
  show.close()
}
