// What is remembered between visits.
import json { Json }
import ./calls
import ./dance { Dance }
import ./figure { Figure }
import ./programme { Piece }

// `best` has the written calls of the shortest finish of each piece, by the piece's id.
pub data Progress { latest_piece: Text = "", best: Map<Text, Text> = Map() }
pub Progress is Json

// Written calls could have come from anywhere, so they only count if they really finish the piece.
pub fn finished_dance(piece: Piece, letters: Str) -> Dance? {
  claim never panics
  claim terminates
  claim if result is some(danced) { danced.is_finished() }
  claim if result is some(danced) {
    danced.figure == piece.figure
      and danced.history.map(calls.letter_of).is_prefix_of(letters.bytes)
  }

  // Every finish of the piece is accepted, and comes back beat for beat.
  claim every danced: Dance {
    if is_finish_of(piece, danced) and letters == calls.write(danced.history) { result == danced }
  }

  finish_of(piece.figure, letters)
}

// The same, for a figure that isn't a piece yet.
pub fn finish_of(figure: Figure, letters: Str) -> Dance? {
  danced = dance.replay(figure, try calls.read(letters))
  if danced.is_finished() { danced } else { none }
}

pub fn Progress.best_dance(self, piece: Piece) -> Dance? {
  claim if result is some(best) { is_finish_of(piece, best) }

  finished_dance(piece, try @best.get(piece.id))
}

// Keeps a finished dance, unless one as short has been kept already.
pub fn Progress.record(edit self, piece: Piece, danced: Dance) {
  require is_finish_of(piece, danced)

  claim match (old self).best_dance(piece) {
    some(earlier) if earlier.history.size <= danced.history.size => identical(self, old self)
    else => @best_dance(piece) == danced
  }

  // A best is never lost, and never gets worse.
  claim if (old self).best_dance(piece) returns some(earlier) and @best_dance(piece) returns best {
    best is some(now) and now.history.size <= earlier.history.size
  }

  claim every other: Piece {
    if other.id != piece.id { @best_dance(other) == (old self).best_dance(other) }
  }

  claim @latest_piece == old @latest_piece

  if @best_dance(piece) is some(best) and best.history.size <= danced.history.size { return }
  @best[piece.id] = calls.write(danced.history)
}

pub fn Progress.forget(edit self, piece: Piece) {
  claim @best_dance(piece) is none
  claim every other: Piece {
    if other.id != piece.id { @best_dance(other) == (old self).best_dance(other) }
  }

  _ = @best.swap_remove(piece.id)
}

fn is_finish_of(piece: Piece, danced: Dance) -> Bool {
  danced.figure == piece.figure and danced.is_finished()
}
