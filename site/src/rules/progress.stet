// What is remembered between visits.
import json { Json }
import ./calls
import ./dance { Dance }
import ./programme { Piece }

// `best` has the written calls of the shortest finish of each piece, by the piece's id.
pub data Progress { latest_piece: Text = "", best: Map<Text, Text> = Map() }
pub Progress is Json

// Written calls could have come from anywhere, so they only count if they really finish the piece.
pub fn finished_dance(piece: Piece, letters: Str) -> Dance? {
  claim if result is some(danced) { danced.is_finished() }

  danced = dance.replay(piece.figure, try calls.read(letters))
  if danced.is_finished() { danced } else { none }
}

pub fn Progress.best_dance(self, piece: Piece) -> Dance? {
  finished_dance(piece, try @best.get(piece.id))
}

// Keeps a finished dance, unless one as short has been kept already.
pub fn Progress.record(edit self, piece: Piece, danced: Dance) {
  if @best_dance(piece) is some(best) and best.history.size <= danced.history.size { return }
  @best[piece.id] = calls.write(danced.history)
}
