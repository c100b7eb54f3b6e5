import ./answers { rhyz }

test "any puzzle reads back" (sent: Puzzle) { expect read(write(sent)) == sent }

// Links that are already out there have to go on working.
expect read(
  "g2wt9GFf4VFSaHl6ICYgPENvPiAjMSDDqYLQ3aHtowJ41R_bgout-LIAAsBvcoKLrfiyAwDAXSOCi634sgAAwG9yg7Ib_26Y"
    + "-6ECxsh41cA4IoKLrfiyAQEDBKMCeNUf24KLrfiyAgLA60mCi634sgMCwF0jgout-LIBAMDrSQ.3784098715"
) == rhyz

test "a link that's cut short, or has a character lost or changed, is refused" {
  whole = write(rhyz)
  for at in 0..whole.size {
    (before, after) = (whole[..at], whole[at + 1..])
    expect read(before) is none and read(before + after) is none
    for other in ["A", "7", "_", "."] {
      if other != whole[at..at + 1] { expect read(before + other + after) is none }
    }
  }
}
