import ./green { Facing, Obstacle, Spot }

const lawn = Green {
  width: 3,
  height: 3,
  obstacles: [Obstacle { spot: Spot { x: 2, y: 2 }, prop: :barrel }],
}

fn pose(x: Int, y: Int, facing: Facing) -> Pose { Pose { spot: Spot { x, y }, facing } }

test "a lag counts back from the latest call" {
  history: List<Call> = [:hop, :left, :back, :right]
  expect call_at(history, 0) == :right
  expect call_at(history, 1) == :back
  expect call_at(history, 3) == :hop
  expect call_at(history, 4) is none
  expect call_at([], 0) is none
}

test "hops go by the way that the dancer faces" {
  expect aim(lawn, pose(1, 1, :north), :hop) == pose(1, 0, :north)
  expect aim(lawn, pose(1, 1, :east), :hop) == pose(2, 1, :east)
  expect aim(lawn, pose(1, 1, :south), :hop) == pose(1, 2, :south)
  expect aim(lawn, pose(1, 1, :west), :hop) == pose(0, 1, :west)
  expect aim(lawn, pose(1, 1, :north), :back) == pose(1, 2, :north)
  expect aim(lawn, pose(1, 1, :east), :back) == pose(0, 1, :east)
}

test "right is clockwise, and left undoes it" (facing: Facing) {
  turned = aim(lawn, pose(1, 1, facing), :right)
  expect (turned.facing.dx, turned.facing.dy) == (-facing.dy, facing.dx)
  expect aim(lawn, turned, :left) == pose(1, 1, facing)
}

test "the edge and an obstacle leave a dancer hopping on the spot" {
  for stuck in [pose(0, 0, :north), pose(0, 0, :west), pose(2, 0, :east), pose(0, 2, :south)] {
    expect aim(lawn, stuck, :hop) == stuck
  }

  expect aim(lawn, pose(1, 2, :east), :hop) == pose(1, 2, :east)
  expect aim(lawn, pose(2, 1, :north), :back) == pose(2, 1, :north)
}

test "a dancer with no call waits" {
  expect aim(lawn, pose(1, 1, :east), none) == pose(1, 1, :east)
}

test "a written history reads back" (history: List<Call>) { expect read(write(history)) == history }

expect write([:hop, :back, :left, :right]) == "HBLR"
expect read("HXL") is none
expect read("Hé") is none
