import ./answers { rhyz }

test "any puzzle reads back" (sent: Puzzle) { expect read_puzzle(write_puzzle(sent)) == sent }

// Links that are already out there have to go on working.
expect read_puzzle(
  "g2wt9GFf4VFSaHl6ICYgPENvPiAjMSDDqYLQ3aHtowJ41R_bgout-LIAAsBvcoKLrfiyAwDAXSOCi634sgAAwG9yg7Ib_26Y"
    + "-6ECxsh41cA4IoKLrfiyAQEDBKMCeNUf24KLrfiyAgLA60mCi634sgMCwF0jgout-LIBAMDrSQ.3784098715"
) == rhyz

test "a link that's cut short, or has a character lost or changed, is refused" {
  whole = write_puzzle(rhyz)
  for at in 0..whole.size {
    (before, after) = (whole[..at], whole[at + 1..])
    expect read_puzzle(before) is none and read_puzzle(before + after) is none
    for other in ["A", "7", "_", "."] {
      if other != whole[at..at + 1] { expect read_puzzle(before + other + after) is none }
    }
  }
}

fn verdict(query: Str) -> Text {
  pairs =
    Map.of(query.split('&').list(), part => ("{part.cut('=').0}", "{part.cut('=').1 else ""}"))
  arrived = in_address(name => pairs.get(name)) else return "no link"
  match arrived.contents() catch refusal { return refusal.name } {
    :named_result(piece, finish) => "{piece.id} by {calls.write(finish.history)}"
    :puzzle_result(sent, finish) => "{sent.title} by {calls.write(finish.history)}"
    :puzzle_alone(sent) => sent.title
  }
}

test verdict {
  "from=chat&check=&calls=HHHR"                       => "no link"
  "dance=shepherds-hey&calls=HHHRLL"                  => "shepherds-hey by HHHR"
  "dance=shepherds-hey&check=4.3165161059&calls=HHHR" => "shepherds-hey by HHHR"
  "dance=shepherds-hey&check=4.3165161059"            => "damaged"
  "dance=shepherds-hey"                               => "unfinished"
  "dance=polka&check=4.3165161059&calls=HHHR"         => "unfinished"
  "dance=polka&check=4.3165161059&calls=HHH"          => "damaged"
  "dance=shepherds-hey&puzzle=&calls=HHHR"            => "damaged"
}

test "a puzzle's link is refused for damage first, then for a limit, and then for its calls" {
  (good, untitled) = (write_puzzle(rhyz), write_puzzle(Puzzle { ..rhyz, title: "" }))
  expect verdict("puzzle={untitled}&check=&calls=H") == "damaged"
  expect verdict("puzzle={untitled}&calls=H") == "out_of_bounds"
  expect verdict("puzzle={good}&calls=H") == "unfinished"
  expect verdict("puzzle={good}&calls=HLRHL") == "{rhyz.title} by HLRHL"
  expect verdict("puzzle={good}") == rhyz.title
}
