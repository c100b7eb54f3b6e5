import ./green { Facing, Spot }

const lawn = Green { width: 5, height: 5 }

fn dancer(x: Int, y: Int, facing: Facing, lag: Int) -> Dancer {
  Dancer { pose: Pose { spot: Spot { x, y }, facing }, lag }
}

fn after(dancers: [Dancer], history: [Call]) -> List<Dancer> {
  perform(lawn, dancers, history).map(step => step.after)
}

test "one beat moves dancers with different lags differently" {
  side = [
    dancer(1, 0, :east, 0), dancer(1, 1, :east, 1), dancer(1, 2, :east, 3), dancer(1, 3, :east, 4),
  ]
  expect after(side, [:back, :right, :left, :hop]) == [
    dancer(2, 0, :east, 0), dancer(1, 1, :north, 1), dancer(0, 2, :east, 3), dancer(1, 3, :east, 4),
  ]
}

test "two who aim for the same spot stay put, and each loses a count" {
  pair = [dancer(0, 0, :east, 0), dancer(2, 0, :west, 1)]
  expect after(pair, [:hop, :hop]) == [dancer(0, 0, :east, 1), dancer(2, 0, :west, 2)]
}

test "someone who is bumped into still makes their turn, and loses nothing" {
  pair = [dancer(0, 0, :east, 0), dancer(1, 0, :east, 1)]
  expect after(pair, [:right, :hop]) == [dancer(0, 0, :east, 1), dancer(1, 0, :south, 1)]
}

test "hopping against the edge costs no count" {
  expect after([dancer(0, 0, :west, 0)], [:hop]) == [dancer(0, 0, :west, 0)]
}

test "a pair who end face to face are back in time, and an onlooker isn't" {
  side = [dancer(0, 0, :east, 1), dancer(2, 0, :west, 3), dancer(1, 1, :north, 2)]
  expect after(side, [:hop, :left])
    == [dancer(1, 0, :east, 0), dancer(2, 0, :west, 0), dancer(1, 1, :north, 2)]
}

test "dancers who are back to back, or a spot apart, don't clash" {
  side = [dancer(0, 0, :west, 1), dancer(1, 0, :east, 2), dancer(3, 0, :west, 3)]
  expect after(side, [:hop]) == side
}

test "a clash outweighs a bump on the same beat" {
  steps = perform(lawn, [dancer(0, 0, :east, 0), dancer(1, 0, :west, 1)], [:hop, :hop])
  expect steps.all(step => step.is_bump and step.is_clash and step.after.lag == 0)
}
