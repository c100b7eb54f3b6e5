// The dance that is being called or watched.
import ./changing
import ./looking
import ./making
import ./rules/call_log { CallLog, Order }
import ./rules/calls { Call }
import ./rules/dance { Dance }
import ./rules/hint { Hint }
import ./rules/programme { Piece }
import ./saved
import ./show
import ./sound

// The player gets this long to enjoy the formation, before the dance is shown from the top.
const applause = 1800ms

pub var piece: Piece = saved.opening_piece()

// The player's own calls of the piece. Every position and lag is worked out from them.
var attempt = CallLog(saved.attempt(@piece))

// A best or a friend's dance is watched in front of the attempt, and leaves it as it was.
type Showing = attempt | best(List<Call>) | friends(List<Call>)
var showing = Showing.attempt

pub live current = match @showing {
  :attempt => dance.replay(@piece.figure, @attempt.calls)
  :best(calls) | :friends(calls) => dance.replay(@piece.figure, calls)
}

pub live can_undo = @attempt.can_undo()
pub live is_from_link = @showing is :friends(_)
pub live friends_dance = saved.friends_dance(@piece)
pub live has_attempt = not saved.attempt(@piece).is_empty()

// This is true when the latest order was a call or made a finish, and so is animated.
pub var is_moving = false

// This is true straight after a change has finished the dance, which may have dropped some calls.
pub var is_finished_by_change = false

// A hint lasts until the dance changes.
pub var offered: Hint? = none

// Unlike a draft, a dance can be watched, and ends at its formation.
pub fn obey(order: Order) {
  if @showing != :attempt {
    if order != :start_again { return }
    return_to_attempt()
  }

  if order is :call(_) and @current.is_finished() { return }
  if not @attempt.obey(order, @current) { return }
  saved.keep_attempt(@piece, @current)
  clear_stage()

  // Undo and Redo may come back to a finish too, but it has had its applause.
  @is_finished_by_change = order is :change(_, _) and @current.is_finished()
  if order is :call(_) or @is_finished_by_change { perform_latest_beat() }
}

fn perform_latest_beat() {
  @is_moving = true
  sound.play_latest_beat(@current)
  if @current.is_finished() {
    saved.record(@piece, @current)
    show.play(applause)
  }
}

pub fn ask_for_hint() {
  @offered = hint.for_dance(@current, @piece.par, @attempt.left_by_undos())
}

// However the player comes to a dance, their calls survive. Undo and Redo are either `kept` just as
// they were, or made again `from_save`. That leaves no Redo, an Undo that takes back one call at a
// time, and no calls if the attempt was finished.
type Undo = kept | from_save

fn come_to(chosen: Piece, next: Showing, undo: Undo) {
  @piece = chosen
  if undo == :from_save { @attempt = CallLog(saved.attempt(chosen)) }
  @showing = next
  clear_stage()
}

// Choosing the dance that's under way leaves it just as it is.
pub fn open(chosen: Piece) {
  making.set_aside()
  if chosen.id != @piece.id or @current.is_finished() { come_to(chosen, :attempt, :from_save) }
  saved.note_for_new_tabs(chosen)
}

pub fn watch_best(chosen: Piece, best: Dance) {
  making.set_aside()
  come_to(chosen, :best(best.history), :from_save)
  show.play(0s)
}

// Someone else's dance waits at the start, so that it isn't given away to one who'd rather try it.
pub fn receive(chosen: Piece, sent: Dance) {
  making.set_aside()
  saved.keep_friends_dance(chosen, sent)
  come_to(chosen, :friends(sent.history), :from_save)
  show.seek(0)
}

pub fn watch_friend() {
  sent = @friends_dance else return
  come_to(@piece, :friends(sent.history), if @current.is_finished() { :from_save } else { :kept })
  show.seek(0)
}

pub fn return_to_attempt() {
  come_to(@piece, :attempt, :kept)
  saved.note_for_new_tabs(@piece)
}

// Back and Forward can bring this page out of the browser's cache, with its vars as they were,
// after another page of the tab has gone on calling.
pub fn catch_up() {
  if @showing != :attempt {
    // Undo is made again from the save here too, but what's being watched is left to play.
    @attempt = CallLog(saved.attempt(@piece))
  } else if not saved.holds_attempt(@piece, @attempt.calls) {
    come_to(@piece, :attempt, :from_save)
  }
}

// It may have been removed in this tab, or in another. A draft that's open in front of it stays.
task leave_removed_piece {
  run while saved.find(@piece.id) is none

  first = programme.pieces[0]
  come_to(first, :attempt, :from_save)
  saved.note_for_new_tabs(first)
}

// A reload comes back to this piece, whether the player chose it or came by a link or by Back.
task note_piece_for_reload {
  run while not saved.is_noted_for_this_tab(@piece)

  saved.note_for_this_tab(@piece)
}

// The animation, the hint, the offer and the performance all belong to the calls as they were.
fn clear_stage() {
  @is_moving = false
  @is_finished_by_change = false
  @offered = none
  changing.close()
  show.close()

  // A finish takes the buttons from under the pointer, even if it came by Undo or Redo.
  if @current.is_finished() { looking.end_all() }
}
