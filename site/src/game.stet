// The dance that is being called.
import extra/undo
import ./rules/calls { Call }
import ./rules/dance
import ./rules/programme { Piece }

pub var piece: Piece = programme.pieces[0]

// The calls are all that's stored. Every position and lag is worked out from them.
var history: List<Call> = []
var changes = undo.History<List<Call>>.new()

pub live current = dance.replay(@piece.figure, @history)
pub live can_undo = @changes.can_undo()
pub live can_redo = @changes.can_redo()

// This is true when the latest change was a call, which is then animated.
pub var is_moving = false

// The call whose button the pointer is resting on.
pub var considered: Call? = none

pub fn call(step: Call) {
  if @current.is_finished() { return }
  @changes.change(edit @history, it => it.push(step))
  @is_moving = true
}

pub fn consider(step: Call?) { @considered = step }

pub fn take_back() {
  if @changes.undo(edit @history) { @is_moving = false }
}

pub fn redo() {
  if @changes.redo(edit @history) { @is_moving = false }
}

pub fn start_again() {
  @changes.change(edit @history, it => it.clear())
  @is_moving = false
}
