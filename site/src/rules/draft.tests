import ./answers { called, hey, made, rhyz, rhyz_figure }
import ./programme

fn drafted(start: Figure, letters: Str, title: Str) -> Draft {
  Draft { start: setup.of(start), history: called(letters), title }
}

test "the formation is where the calls leave everyone, and the title is trimmed" {
  expect drafted(rhyz_figure, "HLHRHL", "\u{a0} {rhyz.title}  ").puzzle() == rhyz
}

test "a draft is danced as the plain model would, to its last call" (history: List<Call>) {
  letters = calls.write(history[..min(history.size, 9)])
  for piece in programme.pieces {
    draft = drafted(piece.figure, letters, "x")
    expect draft.puzzle() == made("x", piece.figure, letters)
    expect draft.dance().beats.size == letters.size and not draft.dance().is_finished()
  }
}

fn objection(letters: Str, title: Str) -> Text? { drafted(hey, letters, title).objection() }

test objection {
  "", "x"    => "Call at least one step first."
  "B", ""    => "Everyone stands and faces just as they started, so there’s nothing to dance."
  "H", "   " => "Give it a title of 1 to 40 characters."
  "H", " x " => none
  "L", "x"   => none
}
