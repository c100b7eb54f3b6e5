// What the browser keeps: the player's progress and dances, which tabs share, and this tab's own
// place, attempts and links.
import page
import storage
import ./game
import ./rules/attempts { Attempts }
import ./rules/calls { Call }
import ./rules/dance { Dance }
import ./rules/figure { Figure }
import ./rules/friends { Friends }
import ./rules/programme { Piece }
import ./rules/progress { Progress }
import ./rules/puzzle { Solved }
import ./rules/repertoire { Repertoire }

live progress = storage.slot("dancers-a-beat-behind", Progress {})

// This is saved at every call, which is too often for a notice if storage is full.
live attempts = storage.slot(
  "dancers-a-beat-behind.attempts",
  Attempts {},
  area: :session,
  shows_notice: false,
  on.outside_change: game.catch_up(),
)

// The id of the piece that this tab is at, or none if the tab is new.
live tab_piece =
  storage.slot<Text?>("dancers-a-beat-behind.shown", none, area: :session, shows_notice: false)

live friends = storage.slot("dancers-a-beat-behind.friends", Friends {}, area: :session)

live own = storage.slot("dancers-a-beat-behind.own", Repertoire {})
pub live own_pieces = @own.value.pieces()
pub live has_unsaved_pieces = @own.has_failed

pub fn find(id: Str) -> Piece? {
  programme.find(id) else try @own_pieces.first_where(piece => piece.id == id)
}

pub fn twin_of(figure: Figure) -> Piece? { @own.value.twin_of(figure) }

// Returns the piece and whether it's new, since another tab may just have added the same dance.
pub fn add(solved: Solved) -> (Piece, Bool) {
  id = page.uuid()
  piece = @own.change(it => it.add(id, solved))
  (piece, piece.id == id)
}

pub fn remove(piece: Piece) {
  @own.change(it => it.remove(piece.id))
  @progress.change(it => it.forget(piece))
  @attempts.change(it => it.forget(piece))
  @friends.change(it => it.forget(piece))
}

// A reload opens at this tab's piece, and a new tab at the one that was chosen last in any tab.
pub fn opening_piece() -> Piece {
  find(@tab_piece.value else @progress.value.latest_piece) else programme.pieces[0]
}

pub fn is_noted_for_this_tab(piece: Piece) -> Bool { @tab_piece.value == piece.id }

pub fn note_for_this_tab(piece: Piece) { @tab_piece.set(piece.id) }

pub fn note_for_new_tabs(piece: Piece) { @progress.change(it => it.latest_piece = copy piece.id) }

pub fn best_dance(piece: Piece) -> Dance? { @progress.value.best_dance(piece) }

pub fn record(piece: Piece, danced: Dance) { @progress.change(it => it.record(piece, danced)) }

pub fn attempt(piece: Piece) -> List<Call> { @attempts.value.resume(piece) }

pub fn holds_attempt(piece: Piece, history: [Call]) -> Bool {
  @attempts.value.holds(piece, history)
}

pub fn keep_attempt(piece: Piece, danced: Dance) { @attempts.change(it => it.keep(piece, danced)) }

pub fn friends_dance(piece: Piece) -> Dance? { @friends.value.dance_of(piece) }

pub fn keep_friends_dance(piece: Piece, sent: Dance) { @friends.change(it => it.keep(piece, sent)) }
