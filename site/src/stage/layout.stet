// Where things go in the picture. The green's top left corner is the origin.
import ../rules/green { Facing, Green, Spot }

// A spot is less deep than it's wide, as the green is seen at a slant.
pub const spot_width = 100
pub const spot_depth = 84

pub fn x(spot: Spot) -> Int { spot.x * spot_width + spot_width / 2 }

pub fn y(spot: Spot) -> Int { spot.y * spot_depth + spot_depth / 2 }

// Returns the spot that has this point of the picture, or none if it's off the green.
pub fn spot_at(green: Green, across: Int, down: Int) -> Spot? {
  // The spots leave no gaps.
  claim (result is not none)
    == (0 <= across < green.width * spot_width and 0 <= down < green.height * spot_depth)

  // It's the one whose dancer would be drawn nearest.
  claim if result is some(found) {
    2 * (across - x(found)).abs() <= spot_width and 2 * (down - y(found)).abs() <= spot_depth
  }

  spot = Spot { x: across.floor_div(spot_width), y: down.floor_div(spot_depth) }
  if 0 <= spot.x < green.width and 0 <= spot.y < green.height { spot } else { none }
}

pub fn place(spot: Spot) -> Text { "translate({x(spot)} {y(spot)})" }

// Whatever stands on a spot has this in `data-stands-on`, by which a press on it finds the spot.
pub fn name(spot: Spot) -> Text { "{spot.x}-{spot.y}" }

pub fn named(text: Str) -> Spot? {
  (column, row) = text.cut('-')
  Spot { x: try column.to_int(), y: try (try row).to_int() }
}

pub table degrees(facing: Facing) -> Int {
  :north => 0
  :east  => 90
  :south => 180
  :west  => 270
}
