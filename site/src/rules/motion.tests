import ./calls { Call }
import ./dance { Dance }
import ./programme

test "a dancer who is said to be stuck bumps on the next beat too" (history: List<Call>) {
  var danced = Dance(programme.pieces[each(7, 10, 11)].figure)
  for call in history {
    steps = danced.preview(call)
    if danced.beats.last() is some(earlier) {
      for i, step in earlier { expect not is_stuck(step, earlier) or steps[i].is_bump }
    }

    danced.call(call)
  }
}
