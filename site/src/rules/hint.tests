import ./answers { called }
import ./call_log { CallLog, Order }
import ./dance
import ./programme

// What that many undos leave, if no call has been changed.
fn taken_back(history: [Call], undos: Size) -> List<List<Call>> {
  List.filled_by(min(undos, history.size), i => history[..history.size - 1 - i])
}

fn hey(letters: Str) -> Dance { dance.replay(programme.pieces[0].figure, called(letters)) }

fn advice(letters: Str, undos: Size = 1000) -> Hint? {
  for_dance(hey(letters), 4, taken_back(called(letters), undos))
}

expect advice("") == :try_call(:hop, 4)
expect advice("HHH") == :try_call(:right, 4)
expect advice("HHHL") == :try_call(:right, 6)
expect advice("HHHH") == :take_back(1)
expect advice("LLLLLL") == :take_back(6)
expect advice("HHHR") is none
expect advice("LLLLLL", undos: 6) == :take_back(6)
expect advice("LLLLLL", undos: 5) == :start_again
expect advice("HHLLLLLL", undos: 6) == :take_back(6)
expect advice("HHLLLLLL", undos: 5) == :start_again
expect advice("HHHL", undos: 0) == :try_call(:right, 6)

fn advice_after(letters: Str, earlier: [Str]) -> Text? {
  for_dance(hey(letters), 4, earlier.map(called))?.sentence()
}

test advice_after {
  "LH", ["HH", "H", ""]                  => "Undo 1 step to get back on course for par."
  "HHHH", ["HLHH", "HLH", "HL", "H", ""] => "Undo 4 steps to get back on course for par."
  "HHHH", ["HHH", "HLH", "HL", "H", ""]  => "Undo 1 call to get back on course for par."
  "L", ["R", "L", "R", ""]               => "Undo 4 steps to get back on course for par."
  "HHHH", ["HLHH", "HLH"]                => "Start again to get back on course for par."
}

test "following the hints finishes a piece from any muddle" (muddle: List<Call>, undos: u8) {
  piece = programme.pieces[muddle.size % programme.pieces.size]
  var danced = dance.replay(piece.figure, muddle)
  for _ in 0..=piece.par {
    match for_dance(danced, piece.par, taken_back(danced.history, undos)) else break {
      :try_call(call, _) => danced.call(call)
      :take_back(count) => danced = danced.rewound_to(danced.history.size - count)
      :retrace(_) => panic("no call was changed")
      :start_again => danced = danced.rewound_to(0)
    }
  }

  expect danced.is_finished()
}

type Move = call(Call) | change(u8, Call) | undo | redo | start_again
type Limit = Int where 1 <= it <= 8

// Calls, changes, undos, redos and fresh starts each alter how far Undo can go, and not all by the
// same.
test "Undo can do all that a hint asks of it" (moves: List<Move>, limit: Limit) {
  piece = programme.pieces[0]
  var log = CallLog([], most_undos: limit), danced = Dance(piece.figure)
  for move in moves {
    order: Order = match move {
      :call(call) => :call(call)
      :change(_, _) if log.calls.is_empty() => continue
      :change(at, call) => :change(at % log.calls.size, call)
      :undo => :undo
      :redo => :redo
      :start_again => :start_again
    }

    _ = log.obey(order, danced)
    danced = dance.replay(piece.figure, log.calls)
    if danced.is_finished() { return }
  }

  given = for_dance(danced, piece.par, log.left_by_undos())
  if given is some(:take_back(count) | :retrace(count)) {
    for _ in 0..count {
      expect log.obey(:undo, dance.replay(piece.figure, log.calls))
    }

    if given is some(:take_back(_)) {
      expect log.calls == danced.history[..danced.history.size - count]
    }

    expect for_dance(dance.replay(piece.figure, log.calls), piece.par, []) is some(:try_call(_, 4))
  }
}
