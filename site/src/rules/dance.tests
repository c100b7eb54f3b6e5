import ./green { Facing, Pose, Spot }

const line_up = figure.from_drawing("""
  A> .. .. .. .. .. | .. .. .. .. A> ..
  .. B> .. .. .. .. | .. .. .. .. B> ..
  @@ .. .. C> .. .. | @@ .. .. .. C> ..
  """)

fn columns(dance: Dance) -> List<Int> { dance.dancers.map(dancer => dancer.pose.spot.x) }

test "a drawing gives the green, the lags and the marks" {
  expect (line_up.green.width, line_up.green.height) == (6, 3)
  expect line_up.green.obstacles.map(it => (it.spot.x, it.spot.y, it.prop)) == [(0, 2, :sheep)]
  expect line_up.start.map(dancer => dancer.lag) == [0, 1, 3]
  expect line_up.marks[1] == Pose { spot: Spot { x: 4, y: 1 }, facing: :east }
}

test "a call echoes down the side" {
  var dance = Dance(line_up)
  var seen = List<List<Int>>()
  for call in [Call.hop, :left, :right, :left] {
    dance.call(call)
    seen.push(columns(dance))
  }

  expect seen == [[1, 1, 3], [1, 2, 3], [1, 2, 3], [1, 2, 4]]
  expect dance.dancers.map(dancer => dancer.pose.facing) == [Facing.north, :east, :east]
}

test "a cue says what each dancer will do next" {
  dance = replay(line_up, [:hop, :left])
  expect dance.dancers.map(it => dance.cue(it.lag)) == [Cue.follows_caller, :repeats(:left), :waits]
}

test "the dance ends on the beat that everyone is in formation, and takes no more calls" {
  expect not replay(line_up, [:hop, :hop, :hop]).is_finished()
  dance = replay(line_up, [:hop, :hop, :hop, :hop, :back])
  expect dance.is_finished() and dance.history.size == 4
}

test "being on the marks isn't enough if someone faces the wrong way" {
  almost = figure.from_drawing("A> .. .. | .. Av ..")
  expect not replay(almost, [:hop]).is_finished()
  expect replay(almost, [:hop, :right]).is_finished()
}

test "marks that are reached on different beats don't add up" {
  staggered = figure.from_drawing("""
    A> .. .. | .. A> ..
    B> .. .. | .. B> ..
    """)
  dance = replay(staggered, [:hop, :hop])
  expect columns(dance.rewound_to(1)) == [1, 0]
  expect columns(dance) == [2, 1]
  expect not dance.is_finished()
}
