import extra/undo
import ./answers { called }
import ./dance
import ./programme

fn advice(letters: Str, undos: Size = 1000) -> Hint? {
  for_dance(dance.replay(programme.pieces[0].figure, called(letters)), 4, undos)
}

expect advice("") == :try_call(:hop, 4)
expect advice("HHH") == :try_call(:right, 4)
expect advice("HHHL") == :try_call(:right, 6)
expect advice("HHHH") == :take_back(1)
expect advice("LLLLLL") == :take_back(6)
expect advice("HHHR") is none
expect advice("LLLLLL", undos: 6) == :take_back(6)
expect advice("LLLLLL", undos: 5) == :start_again
expect advice("HHLLLLLL", undos: 6) == :take_back(6)
expect advice("HHLLLLLL", undos: 5) == :start_again
expect advice("HHHL", undos: 0) == :try_call(:right, 6)

test "following the hints finishes a piece from any muddle" (muddle: List<Call>, undos: u8) {
  piece = programme.pieces[muddle.size % programme.pieces.size]
  var danced = dance.replay(piece.figure, muddle)
  for _ in 0..=piece.par {
    match for_dance(danced, piece.par, undos) else break {
      :try_call(call, _) => danced.call(call)
      :take_back(count) => danced = danced.rewound_to(danced.history.size - count)
      :start_again => danced = danced.rewound_to(0)
    }
  }

  expect danced.is_finished()
}

type Move = call(Call) | undo | redo | start_again
type Limit = Int where 1 <= it <= 8

// Calls, undos, redos and fresh starts each change how far Undo can go, and not all by the same.
test "Undo can do all that a hint asks of it" (moves: List<Move>, limit: Limit) {
  piece = programme.pieces[0]
  var history = List<Call>(), changes = undo.History<List<Call>>.new(limit)
  for move in moves {
    match move {
      :call(call) => changes.change(edit history, it => it.push(call))
      :undo => changes.undo(edit history)
      :redo => changes.redo(edit history)
      :start_again => changes.change(edit history, it => it.clear())
    }

    if dance.replay(piece.figure, history).is_finished() { return }
  }

  danced = dance.replay(piece.figure, history)
  if for_dance(danced, piece.par, undos_in(changes)) is some(:take_back(count)) {
    for _ in 0..count { expect changes.undo(edit history) }
    expect history == danced.history[..danced.history.size - count]
  }
}
