// The dances that friends have sent, so that the player can come back to them.
import json { Json }
import ./calls
import ./dance { Dance }
import ./finishes
import ./programme { Piece }

// `letters` has the written calls of the latest good link, by the piece's id.
pub data Friends { letters: Map<Text, Text> = Map() }
pub Friends is Json

pub fn Friends.dance_of(self, piece: Piece) -> Dance? {
  // Whatever was saved, it only counts if it finishes the piece.
  claim if result is some(sent) { sent.figure == piece.figure and sent.is_finished() }

  finishes.finished_dance(piece, try @letters.get(piece.id))
}

// The latest link is kept, even if an earlier one took fewer calls.
pub fn Friends.keep(edit self, piece: Piece, sent: Dance) {
  require sent.figure == piece.figure and sent.is_finished()

  claim @dance_of(piece) == sent
  claim every other: Piece {
    if other.id != piece.id { @dance_of(other) == (old self).dance_of(other) }
  }

  @letters[piece.id] = calls.write(sent.history)
}

pub fn Friends.forget(edit self, piece: Piece) {
  claim @dance_of(piece) is none
  claim every other: Piece {
    if other.id != piece.id { @dance_of(other) == (old self).dance_of(other) }
  }

  _ = @letters.swap_remove(piece.id)
}
