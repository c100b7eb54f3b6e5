// The dance that is being called.
import extra/undo
import ./changing
import ./looking
import ./making
import ./rules/calls { Call }
import ./rules/dance { Dance }
import ./rules/hint { Hint }
import ./rules/programme { Piece }
import ./saved
import ./show
import ./sound

// The player gets this long to enjoy the formation, before the dance is shown from the top.
const applause = 1800ms

pub var piece: Piece = saved.opening_piece()

// The calls are all that's stored. Every position and lag is worked out from them.
var history = saved.attempt(@piece)

// These are the steps of the player's own attempt, even while another dance is being watched.
var changes = one_at_a_time(@history)

// Only an attempt can be changed. The other two are watched, and leave the attempt as it was.
type Source = attempt | best | link
var source = Source.attempt

pub live current = dance.replay(@piece.figure, @history)
pub live can_undo = @changes.can_undo()
pub live can_redo = @changes.can_redo()
pub live is_from_link = @source == :link
pub live friends_dance = saved.friends_dance(@piece)
pub live has_attempt = not saved.attempt(@piece).is_empty()

// This is true when the latest change was a call or made a finish, and so is animated.
pub var is_moving = false

// This is true straight after a change has finished the dance, which may have dropped some calls.
pub var is_finished_by_change = false

// A hint lasts until the dance changes.
pub var offered: Hint? = none

pub fn call(step: Call) {
  if @current.is_finished() { return }
  @changes.change(edit @history, it => it.push(step))
  saved.keep_attempt(@piece, @current)
  @is_moving = true
  @offered = none
  changing.close()
  sound.play_latest_beat(@current)
  if @current.is_finished() { finish() }
}

pub fn change(index: Int, step: Call) {
  changed = @current.with_call(index, step)
  @changes.change(edit @history, it => it = changed.history)
  keep_correction()
  if @current.is_finished() {
    @is_finished_by_change = true
    @is_moving = true
    sound.play_latest_beat(@current)
    finish()
  }
}

fn finish() {
  looking.end_all()
  saved.record(@piece, @current)
  show.play(applause)
}

pub fn ask_for_hint() {
  @offered = hint.for_dance(@current, @piece.par, hint.left_by_undos(@changes))
}

pub fn take_back() {
  if @source == :attempt and @changes.undo(edit @history) { keep_correction() }
}

pub fn redo() {
  if @source == :attempt and @changes.redo(edit @history) { keep_correction() }
}

pub fn start_again() {
  if @source != :attempt { return_to_attempt() }
  @changes.change(edit @history, it => it.clear())
  keep_correction()
}

// Goes on from where the player left the piece. If it's under way, its undo and redo stay too.
pub fn open(chosen: Piece) {
  making.set_aside()
  if chosen.id != @piece.id or @current.is_finished() {
    load(chosen, saved.attempt(chosen), :attempt)
  }

  saved.note_visit(chosen)
}

// A reload comes back to this piece, whether the player chose it or came by a link or by Back.
task note_shown_piece {
  run while saved.shown_id != @piece.id

  saved.note_shown(@piece)
}

// It may have been removed in this tab, or in another.
task leave_removed_piece {
  run while saved.find(@piece.id) is none

  first = programme.pieces[0]
  load(first, saved.attempt(first), :attempt)
  saved.note_visit(first)
}

// Back and Forward can bring this page out of the browser's cache, with its vars as they were,
// after another page of the tab has gone on calling. A dance that's being watched is left to play.
pub fn catch_up() {
  if @source == :attempt and saved.holds_attempt(@piece, @history) { return }
  @changes = one_at_a_time(saved.attempt(@piece))
  if @source == :attempt { switch_to(saved.attempt(@piece), :attempt) }
}

pub fn return_to_attempt() {
  switch_to(saved.attempt(@piece), :attempt)
  saved.note_visit(@piece)
}

// Performs a dance that was finished earlier.
pub fn watch(chosen: Piece, calls: [Call]) {
  making.set_aside()
  load(chosen, calls, :best)
  show.play(0s)
}

// Someone else's dance waits at the start, so that it isn't given away to one who'd rather try it.
pub fn receive(chosen: Piece, sent: Dance) {
  making.set_aside()
  saved.keep_friends_dance(chosen, sent)
  load(chosen, sent.history, :link)
  show.seek(0)
}

// An attempt that's under way keeps its undo and redo, and one that's finished starts afresh.
pub fn watch_friend() {
  calls = @friends_dance?.history else return
  if @current.is_finished() { load(@piece, calls, :link) } else { switch_to(calls, :link) }
  show.seek(0)
}

fn load(chosen: Piece, calls: [Call], from: Source) {
  @piece = chosen
  @changes = one_at_a_time(saved.attempt(chosen))
  switch_to(calls, from)
}

fn switch_to(calls: [Call], from: Source) {
  @history = calls
  @source = from
  settle()
}

// A hint may say to undo any of the calls, including those from before the player left the piece.
pub fn one_at_a_time(calls: [Call]) -> undo.History<List<Call>> {
  var steps = undo.History<List<Call>>.new()
  for count in 0..calls.size { steps.record(calls[..count]) }
  steps
}

fn keep_correction() {
  saved.keep_attempt(@piece, @current)
  settle()
}

fn settle() {
  @is_moving = false
  @is_finished_by_change = false
  @offered = none
  changing.close()

  // Undo and redo can finish a dance too, and take the buttons from under the pointer.
  if @current.is_finished() { looking.end_all() }
  show.close()
}
