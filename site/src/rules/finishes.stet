// Reading a finished dance from written calls, as bests, friends' dances, links and kept dances do.
import ./calls
import ./dance { Dance }
import ./figure { Figure }
import ./programme { Piece }

// Written calls could have come from anywhere, so they only count if they really finish the piece.
pub fn finished_dance(piece: Piece, letters: Str) -> Dance? {
  claim never panics
  claim terminates
  claim if result is some(danced) { danced.is_finished() }
  claim if result is some(danced) {
    danced.figure == piece.figure
      and danced.history.map(calls.letter_of).is_prefix_of(letters.bytes)
  }

  // Every finish of the piece is accepted, and comes back beat for beat.
  claim every danced: Dance {
    if is_finish_of(piece, danced) and letters == calls.write(danced.history) { result == danced }
  }

  finish_of(piece.figure, letters)
}

// The same, for a figure that isn't a piece yet.
pub fn finish_of(figure: Figure, letters: Str) -> Dance? {
  danced = dance.replay(figure, try calls.read(letters))
  if danced.is_finished() { danced } else { none }
}

pub fn is_finish_of(piece: Piece, danced: Dance) -> Bool {
  danced.figure == piece.figure and danced.is_finished()
}
