import ./answers { called }
import ./green { Facing, Pose, Spot }
import ./model { Walker, model_of, place_of }
import ./programme

const line_up = figure.from_drawing("""
  A> .. .. .. .. .. | .. .. .. .. A> ..
  .. B> .. .. .. .. | .. .. .. .. B> ..
  @@ .. .. C> .. .. | @@ .. .. .. C> ..
  """)

fn columns(dance: Dance) -> List<Int> { dance.dancers.map(dancer => dancer.pose.spot.x) }

test "a drawing gives the green, the lags and the marks" {
  expect (line_up.green.width, line_up.green.height) == (6, 3)
  expect line_up.green.obstacles.map(it => (it.spot.x, it.spot.y, it.prop)) == [(0, 2, :sheep)]
  expect line_up.start.map(dancer => dancer.lag) == [0, 1, 3]
  expect line_up.marks[1] == Pose { spot: Spot { x: 4, y: 1 }, facing: :east }
}

test "a call echoes down the side" {
  var dance = Dance(line_up)
  var seen = List<List<Int>>()
  for call in [Call.hop, :left, :right, :left] {
    dance.call(call)
    seen.push(columns(dance))
  }

  expect seen == [[1, 1, 3], [1, 2, 3], [1, 2, 3], [1, 2, 4]]
  expect dance.dancers.map(dancer => dancer.pose.facing) == [Facing.north, :east, :east]
}

test "a cue says what each dancer will do next" {
  dance = replay(line_up, [:hop, :left])
  expect dance.dancers.map(it => dance.cue(it.lag)) == [Cue.follows_caller, :repeats(:left), :waits]
}

test "the dance ends on the beat that everyone is in formation, and takes no more calls" {
  expect not replay(line_up, [:hop, :hop, :hop]).is_finished()
  dance = replay(line_up, [:hop, :hop, :hop, :hop, :back])
  expect dance.is_finished() and dance.history.size == 4
}

test "being on the marks isn't enough if someone faces the wrong way" {
  almost = figure.from_drawing("A> .. .. | .. Av ..")
  expect not replay(almost, [:hop]).is_finished()
  expect replay(almost, [:hop, :right]).is_finished()
}

test "marks that are reached on different beats don't add up" {
  staggered = figure.from_drawing("""
    A> .. .. | .. A> ..
    B> .. .. | .. B> ..
    """)
  dance = replay(staggered, [:hop, :hop])
  expect columns(dance.rewound_to(1)) == [1, 0]
  expect columns(dance) == [2, 1]
  expect not dance.is_finished()
}

// Everyone here is in time, so the first hop takes a ring of four round, with a fifth to spoil it.
const crowded = Figure {
  green: green.Green { width: 3, height: 3 },
  start: [(0, 0, Facing.east), (1, 0, :south), (1, 1, :west), (0, 1, :north), (2, 1, :south)].map(
    ((x, y, facing)) => Dancer { pose: Pose { spot: Spot { x, y }, facing }, lag: 0 }
  ),
  marks: List.filled(5, Pose { spot: Spot { x: 0, y: 0 }, facing: :north }),
}

test "every beat agrees with the plain model" (history: List<Call>) {
  for puzzle in programme.pieces.map(piece => piece.figure) + [crowded] {
    var plain = model_of(puzzle, "")
    danced = replay(puzzle, history)
    for i, steps in danced.beats {
      expect not plain.is_over()
      plain = plain.after(history[i].letter)
      expect plain.side == steps.map(step => Walker {
        place: place_of(step.after.pose),
        lag: step.after.lag,
        did: step.call?.letter else "-",
        has_bumped: step.is_bump,
        has_clashed: step.is_clash,
      })
    }

    expect danced.is_finished() == plain.is_over()
    expect danced.beats.size == history.size or plain.is_over()
  }
}

fn changed(letters: Str, index: Int, call: Call) -> Text {
  calls.write(replay(programme.pieces[0].figure, called(letters)).with_call(index, call).history)
}

test changed {
  "H", 0, :back     => "B"
  "HRBLL", 1, :hop  => "HHBLL"
  "HRBLL", 4, :left => "HRBLL"
  "HBHLHR", 3, :hop => "HBHHHR"
  "HLHRLL", 1, :hop => "HHHR"
}

test "a changed dance agrees with the plain model" (history: List<Call>, at: Size, call: Call) {
  for piece in programme.pieces {
    danced = replay(piece.figure, history)
    if danced.history.is_empty() { continue }
    (letters, index) = (calls.write(danced.history), at % danced.history.size)
    plain = model_of(piece.figure, "{letters[..index]}{call.letter}{letters[index + 1..]}")
    mended = danced.with_call(index, call)
    expect calls.write(mended.history) == plain.letters and mended.is_finished() == plain.is_over()
    expect mended.dancers.map(dancer => (place_of(dancer.pose), dancer.lag))
      == plain.side.map(walker => (walker.place, walker.lag))
  }
}
