// The ground that is danced on, and where a dancer can stand on it.

// Spots are counted from the top left corner of the green.
pub data Spot { x: Int, y: Int }

pub table Facing | dx: Int | dy: Int {
  north          | 0       | -1
  east           | 1       | 0
  south          | 0       | 1
  west           | -1      | 0
}

pub table Facing.right(self) -> Facing {
  :north => :east
  :east  => :south
  :south => :west
  :west  => :north
}

pub table Facing.left(self) -> Facing {
  :north => :west
  :west  => :south
  :south => :east
  :east  => :north
}

pub data Pose { spot: Spot, facing: Facing }

pub fn Pose.ahead(self) -> Spot {
  claim is_along(self, 1, result)

  Spot { x: @spot.x + @facing.dx, y: @spot.y + @facing.dy }
}

pub fn Pose.behind(self) -> Spot {
  claim is_along(self, -1, result)

  Spot { x: @spot.x - @facing.dx, y: @spot.y - @facing.dy }
}

// The claims use these two in place of the tables above, so that a slip in a table is caught.
spec fn is_along(from: Pose, distance: Int, to: Spot) -> Bool {
  (across, down) = (to.x - from.spot.x, to.y - from.spot.y)
  match from.facing {
    :north => across == 0 and down == -distance
    :east => across == distance and down == 0
    :south => across == 0 and down == distance
    :west => across == -distance and down == 0
  }
}

pub spec fn is_clockwise(from: Facing, to: Facing) -> Bool {
  (from, to) is (:north, :east) | (:east, :south) | (:south, :west) | (:west, :north)
}

// Whether a dancer has stayed as they were, hopped one spot either way, or made a quarter turn.
pub spec fn is_one_step(from: Pose, to: Pose) -> Bool {
  if to.facing == from.facing {
    to.spot == from.spot or is_along(from, 1, to.spot) or is_along(from, -1, to.spot)
  } else {
    to.spot == from.spot
      and (is_clockwise(from.facing, to.facing) or is_clockwise(to.facing, from.facing))
  }
}

pub type Prop = maypole | barrel | sheep

pub data Obstacle { spot: Spot, prop: Prop }

pub data Green { width: Int, height: Int, obstacles: List<Obstacle> = [] }

pub fn Green.is_open(self, spot: Spot) -> Bool {
  claim result
    == (0 <= spot.x < @width
      and 0 <= spot.y < @height
      and every obstacle in @obstacles { obstacle.spot.x != spot.x or obstacle.spot.y != spot.y })

  0 <= spot.x < @width
    and 0 <= spot.y < @height
    and not @obstacles.any(obstacle => obstacle.spot == spot)
}
