// What the browser keeps: the player's progress, which tabs share, and this tab's own attempts and
// links.
import storage
import ./rules/attempts { Attempts }
import ./rules/calls { Call }
import ./rules/dance { Dance }
import ./rules/friends { Friends }
import ./rules/programme { Piece }
import ./rules/progress { Progress }

live slot = storage.slot("dancers-a-beat-behind", Progress {})

// This is saved at every call, which is too often for a notice if storage is full.
live attempts =
  storage.slot("dancers-a-beat-behind.attempts", Attempts {}, area: :session, shows_notice: false)

live friends = storage.slot("dancers-a-beat-behind.friends", Friends {}, area: :session)

pub fn latest_piece() -> Piece {
  programme.find(@slot.value.latest_piece) else programme.pieces[0]
}

pub fn best_dance(piece: Piece) -> Dance? { @slot.value.best_dance(piece) }

pub fn note_visit(piece: Piece) { @slot.change(it => it.latest_piece = copy piece.id) }

pub fn record(piece: Piece, danced: Dance) { @slot.change(it => it.record(piece, danced)) }

pub fn attempt(piece: Piece) -> List<Call> { @attempts.value.resume(piece) }

pub fn keep_attempt(piece: Piece, danced: Dance) { @attempts.change(it => it.keep(piece, danced)) }

pub fn friends_dance(piece: Piece) -> Dance? { @friends.value.dance_of(piece) }

pub fn keep_friends_dance(piece: Piece, sent: Dance) { @friends.change(it => it.keep(piece, sent)) }
