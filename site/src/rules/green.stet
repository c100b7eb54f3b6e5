// The ground that is danced on, and where a dancer can stand on it.

// Spots are counted from the top left corner of the green.
pub data Spot { x: Int, y: Int }

pub table Facing | dx: Int | dy: Int {
  north          | 0       | -1
  east           | 1       | 0
  south          | 0       | 1
  west           | -1      | 0
}

pub table Facing.right(self) -> Facing {
  :north => :east
  :east  => :south
  :south => :west
  :west  => :north
}

pub table Facing.left(self) -> Facing {
  :north => :west
  :west  => :south
  :south => :east
  :east  => :north
}

pub data Pose { spot: Spot, facing: Facing }

pub fn Pose.ahead(self) -> Spot { Spot { x: @spot.x + @facing.dx, y: @spot.y + @facing.dy } }

pub fn Pose.behind(self) -> Spot { Spot { x: @spot.x - @facing.dx, y: @spot.y - @facing.dy } }

pub type Prop = maypole | barrel | sheep

pub data Obstacle { spot: Spot, prop: Prop }

pub data Green { width: Int, height: Int, obstacles: List<Obstacle> = [] }

pub fn Green.is_open(self, spot: Spot) -> Bool {
  0 <= spot.x < @width
    and 0 <= spot.y < @height
    and not @obstacles.any(obstacle => obstacle.spot == spot)
}
