fn move(from: (Int, Int), to: (Int, Int)) -> Move {
  Move { from: Spot { x: from.0, y: from.1 }, to: Spot { x: to.0, y: to.1 } }
}

test "two who aim for the same spot both bump" {
  expect find([move((0, 0), (1, 0)), move((2, 0), (1, 0))]) == [true, true]
  expect find([move((0, 0), (1, 0)), move((1, 1), (1, 0))]) == [true, true]
}

test "hopping into someone who stands still is the hopper's bump alone" {
  expect find([move((0, 0), (1, 0)), move((1, 0), (1, 0))]) == [true, false]
}

test "two dancers can't pass through each other" {
  expect find([move((0, 0), (1, 0)), move((1, 0), (0, 0))]) == [true, true]
}

test "a file can follow its leader" {
  file = [move((0, 0), (1, 0)), move((1, 0), (2, 0)), move((2, 0), (3, 0))]
  expect find(file) == [false, false, false]
}

test "a file piles up behind a leader who bumps, whichever way it's listed" {
  file = [move((0, 0), (1, 0)), move((1, 0), (2, 0)), move((2, 0), (3, 0)), move((3, 0), (3, 0))]
  expect find(file) == [true, true, true, false]
  expect find(file.reversed()) == [false, true, true, true]
}

test "a ring of four goes round" {
  ring = [move((0, 0), (1, 0)), move((1, 0), (1, 1)), move((1, 1), (0, 1)), move((0, 1), (0, 0))]
  expect find(ring) == [false, false, false, false]
}
