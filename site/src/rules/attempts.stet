// The calls that the player has made in each piece, so that they can leave it and come back.
import json { Json }
import ./calls { Call }
import ./dance { Dance }
import ./programme { Piece }

// `letters` has the written calls by the piece's id.
pub data Attempts { letters: Map<Text, Text> = Map() }
pub Attempts is Json

// Returns the calls to go on from. A piece that was finished starts afresh.
pub fn Attempts.resume(self, piece: Piece) -> List<Call> {
  // Whatever was saved, it can't pass for a finish.
  claim result.is_empty() or not dance.replay(piece.figure, result).is_finished()

  history = calls.read(@letters.get(piece.id) else "") else []
  if dance.replay(piece.figure, history).is_finished() { [] } else { history }
}

// Whether these are the calls that were last kept, even if they finished the piece.
pub fn Attempts.holds(self, piece: Piece, history: [Call]) -> Bool {
  @letters.get(piece.id) == calls.write(history)
}

pub fn Attempts.keep(edit self, piece: Piece, danced: Dance) {
  require danced.figure == piece.figure

  claim every history: List<Call> { @holds(piece, history) == (history == danced.history) }
  claim if not danced.is_finished() { @resume(piece) == danced.history }
  claim if danced.is_finished() { @resume(piece).is_empty() }
  claim every other: Piece {
    if other.id != piece.id { @resume(other) == (old self).resume(other) }
  }

  @letters[piece.id] = calls.write(danced.history)
}

pub fn Attempts.forget(edit self, piece: Piece) {
  claim @resume(piece).is_empty()
  claim every other: Piece {
    if other.id != piece.id { @resume(other) == (old self).resume(other) }
  }

  _ = @letters.swap_remove(piece.id)
}
