// What is remembered between visits.
import json { Json }
import ./calls
import ./dance { Dance }
import ./finishes { finished_dance, is_finish_of }
import ./programme { Piece }

// `best` has the written calls of the shortest finish of each piece, by the piece's id.
pub data Progress { latest_piece: Text = "", best: Map<Text, Text> = Map() }
pub Progress is Json

pub fn Progress.best_dance(self, piece: Piece) -> Dance? {
  claim if result is some(best) { is_finish_of(piece, best) }

  finished_dance(piece, try @best.get(piece.id))
}

// Keeps a finished dance, unless one as short has been kept already.
pub fn Progress.record(edit self, piece: Piece, danced: Dance) {
  require is_finish_of(piece, danced)

  claim match (old self).best_dance(piece) {
    some(earlier) if earlier.history.size <= danced.history.size => identical(self, old self)
    else => @best_dance(piece) == danced
  }

  // A best is never lost, and never gets worse.
  claim if (old self).best_dance(piece) returns some(earlier) and @best_dance(piece) returns best {
    best is some(now) and now.history.size <= earlier.history.size
  }

  claim every other: Piece {
    if other.id != piece.id { @best_dance(other) == (old self).best_dance(other) }
  }

  claim @latest_piece == old @latest_piece

  if @best_dance(piece) is some(best) and best.history.size <= danced.history.size { return }
  @best[piece.id] = calls.write(danced.history)
}

pub fn Progress.forget(edit self, piece: Piece) {
  claim @best_dance(piece) is none
  claim every other: Piece {
    if other.id != piece.id { @best_dance(other) == (old self).best_dance(other) }
  }

  _ = @best.swap_remove(piece.id)
}
