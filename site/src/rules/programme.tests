import ./answers { called, shortest }
import ./beat
import ./dance { Dance }
import ./model { model_of }
import ./search

expect Set.of(pieces.map(piece => piece.id)).size == shortest.size

test "each piece is finished by its answer, and by nothing shorter" {
  index = each(0..shortest.size)
  piece = pieces[index]
  danced = dance.replay(piece.figure, called(shortest[index]))
  expect danced.is_finished() and danced.history.size == piece.par
  expect search.shortest_ending(Dance(piece.figure), piece.par - 1) is none
}

// The page says that a dance at par "can’t be done in fewer". This doesn't take the search's word.
test "trying every shorter history in the plain model finds no finish under par" {
  index = each(0..shortest.size)
  piece = pieces[index]
  expect model_of(piece.figure, shortest[index]).is_over()
  start = model_of(piece.figure, "")
  expect start.can_finish(piece.par) and not start.can_finish(piece.par - 1)
}

test "every side has someone in time, someone one behind, and just one who is three behind" {
  for piece in pieces {
    lags = piece.figure.start.map(dancer => dancer.lag)
    expect lags.has(0) and lags.has(1) and lags.count(lag => lag == 3) == 1
  }
}

test "nobody starts face to face, where a clash would be expected" {
  for piece in pieces {
    poses = piece.figure.start.map(dancer => dancer.pose)
    expect not poses.any(one => poses.any(other => beat.are_face_to_face(one, other)))
  }
}

test "the pieces follow one another to the end" {
  expect pieces[0].number() == 1 and pieces[0].next([])?.id == "country-gardens"
  expect pieces[11].number() == 12 and pieces[11].next([]) is none
}
