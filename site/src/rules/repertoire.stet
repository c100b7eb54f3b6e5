// The dances that the player has made or been sent, which follow the programme's twelve.
import json { Json }
import ./calls
import ./dance
import ./figure { Figure }
import ./finishes
import ./programme { Piece }
import ./puzzle { Puzzle, Solved }

// An id is never used again, so a dance that's removed and then made anew has nothing of the old
// one's, even in another tab. `answer` has the written calls of a shortest finish.
pub data Kept { id: Text, puzzle: Puzzle, answer: Text }

// `kept` has the oldest first.
pub data Repertoire { kept: List<Kept> = [] }
pub Repertoire is Json

fn Kept.piece(self) -> Piece? {
  // Whatever was saved, it's only offered if it can be finished in its par.
  claim if result is some(piece) {
    any danced: dance.Dance {
      danced.figure == piece.figure and danced.is_finished() and danced.history.size == piece.par
    }
  }

  // So a link that's made from the piece has just the puzzle that was kept.
  claim if result is some(piece) { piece.id == @id and puzzle.of(piece) == @puzzle }

  figure = try @puzzle.figure()
  par = (try finishes.finish_of(figure, @answer)).history.size
  Piece { id: @id, title: @puzzle.title, par, advice: "", figure }
}

pub fn Repertoire.pieces(self) -> List<Piece> { @kept.filter_map(it => it.piece()) }

// Returns the piece that's the same dance as this, whether it's the player's or one of the twelve.
pub fn Repertoire.twin_of(self, figure: Figure) -> Piece? {
  claim match result {
    some(twin) =>
      twin.figure.is_same(figure) and (programme.pieces.has(twin) or @pieces().has(twin))
    none => every piece in programme.pieces + @pieces() { not piece.figure.is_same(figure) }
  }

  programme.pieces.first_where(piece => piece.figure.is_same(figure))
    else try @pieces().first_where(piece => piece.figure.is_same(figure))
}

// Returns the new piece, or the one that was there already.
pub fn Repertoire.add(edit self, id: Str, solved: Solved) -> Piece {
  require programme.find(id) is none and not @kept.any(it => it.id == id)

  claim match (old self).twin_of(solved.answer.figure) {
    some(twin) => result == twin and identical(self, old self)
    none => @pieces() == (old self).pieces() + [result]
      and result.id == id
      and puzzle.of(result) == solved.puzzle
      and result.figure == solved.answer.figure
      and result.par == solved.answer.history.size
  }

  if @twin_of(solved.answer.figure) is some(twin) { return twin }
  entry = Kept { id, puzzle: solved.puzzle, answer: calls.write(solved.answer.history) }
  @kept.push(entry)
  entry.piece() else panic("its answer finishes it")
}

pub fn Repertoire.remove(edit self, id: Str) {
  claim @pieces() == (old self).pieces().filter(piece => piece.id != id)

  proof leaves_the_others(@kept, id)
  @kept.retain(it => it.id != id)
}

proof fn leaves_the_others(kept: [Kept], id: Str) {
  claim kept.filter(it => it.id != id).filter_map(it => it.piece())
    == kept.filter_map(it => it.piece()).filter(piece => piece.id != id)

  if kept.size > 0 { leaves_the_others(kept[..kept.size - 1], id) }
}
