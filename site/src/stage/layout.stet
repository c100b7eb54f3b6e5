// Where things go in the picture. The green's top left corner is the origin.
import ../rules/green { Facing, Spot }

// A spot is less deep than it's wide, as the green is seen at a slant.
pub const spot_width = 100
pub const spot_depth = 84

pub fn x(spot: Spot) -> Int { spot.x * spot_width + spot_width / 2 }

pub fn y(spot: Spot) -> Int { spot.y * spot_depth + spot_depth / 2 }

pub fn place(spot: Spot) -> Text { "translate({x(spot)} {y(spot)})" }

pub table degrees(facing: Facing) -> Int {
  :north => 0
  :east  => 90
  :south => 180
  :west  => 270
}
