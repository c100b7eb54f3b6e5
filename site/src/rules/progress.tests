import ./answers { called }
import ./programme

const shepherds_hey = programme.pieces[0]

// Returns what's saved for the piece after these finishes, if `found` was saved before them.
fn kept(found: Str, finishes: [Str]) -> Text? {
  var progress = Progress {}
  progress.best[shepherds_hey.id] = found
  for letters in finishes {
    progress.record(shepherds_hey, dance.replay(shepherds_hey.figure, called(letters)))
  }

  progress.best.get(shepherds_hey.id)
}

test "the first of the shortest finishes is kept" {
  expect kept("", ["LRHHHR", "HHHR", "LRHHHR"]) == "HHHR"
  expect kept("", ["LRHHHR", "HHHLRR"]) == "LRHHHR"
}

test "saved calls count only as far as the formation" {
  expect kept("HHHRLLLL", ["LRHHHR"]) == "HHHRLLLL"
  expect kept("HHH", ["LRHHHR"]) == "LRHHHR"
}
