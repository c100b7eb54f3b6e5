// The player's progress, which the browser keeps and shares between tabs.
import storage
import ./rules/dance { Dance }
import ./rules/programme { Piece }
import ./rules/progress { Progress }

live slot = storage.slot("dancers-a-beat-behind", Progress {})

pub fn latest_piece() -> Piece {
  programme.find(@slot.value.latest_piece) else programme.pieces[0]
}

pub fn best_dance(piece: Piece) -> Dance? { @slot.value.best_dance(piece) }

pub fn note_visit(piece: Piece) { @slot.change(it => it.latest_piece = copy piece.id) }

pub fn record(piece: Piece, danced: Dance) { @slot.change(it => it.record(piece, danced)) }
