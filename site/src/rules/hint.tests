import ./answers { called }
import ./dance
import ./programme

fn advice(letters: Str) -> Hint? {
  for_dance(dance.replay(programme.pieces[0].figure, called(letters)), 4)
}

expect advice("") == :try_call(:hop, 4)
expect advice("HHH") == :try_call(:right, 4)
expect advice("HHHL") == :try_call(:right, 6)
expect advice("HHHH") == :take_back(1)
expect advice("LLLLLL") == :take_back(6)
expect advice("HHHR") is none

test "following the hints finishes a piece from any muddle" (muddle: List<Call>) {
  piece = programme.pieces[muddle.size % programme.pieces.size]
  var danced = dance.replay(piece.figure, muddle)
  for _ in 0..=piece.par {
    match for_dance(danced, piece.par) else break {
      :try_call(call, _) => danced.call(call)
      :take_back(count) => danced = danced.rewound_to(danced.history.size - count)
    }
  }

  expect danced.is_finished()
}
