// A puzzle: a green, where the side starts on it, and the closing formation.
import ./beat { Dancer }
import ./cast { Member }
import ./green { Facing, Green, Obstacle, Pose, Prop, Spot }

// Each dancer has one mark in the formation, at the same index. A draft's figure has no marks yet,
// and so is never formed.
pub data Figure { green: Green, start: List<Dancer>, marks: List<Pose> }
  where (marks.size == start.size or marks.is_empty()) and beat.is_sound(green, start)

pub fn Figure.is_formed(self, dancers: [Dancer]) -> Bool {
  claim result
    == (dancers.size == @marks.size and every i, dancer in dancers {
      dancer.pose.spot == @marks[i].spot and dancer.pose.facing == @marks[i].facing
    })

  dancers.map(dancer => dancer.pose) == @marks
}

// Two figures are the same dance even if their obstacles were set out in a different order.
pub fn Figure.is_same(self, other: Figure) -> Bool {
  (@green.width, @green.height) == (other.green.width, other.green.height)
    and @start == other.start
    and @marks == other.marks
    and @green.obstacles.all(obstacle => other.green.obstacles.has(obstacle))
    and other.green.obstacles.all(obstacle => @green.obstacles.has(obstacle))
}

// Reads a drawing that has the start on the left of a bar, and the formation on its right. A spot
// is `..` if it's empty, a dancer's initial and an arrow, as in `A>`, or one of the props below.
pub fn from_drawing(drawing: Str) -> Figure {
  (start, formation) = (half(drawing, 0), half(drawing, 1))
  green = Green { width: start[0].size, height: start.size, obstacles: obstacles_in(start) }
  dancers = Member.all.filter_map(member => {
    Dancer { pose: try pose_in(start, member), lag: member.lag }
  })

  Figure {
    green,
    start: dancers,
    marks: Member.all.filter_map(member => pose_in(formation, member)),
  }
}

table prop_drawn_as(cell: Str) -> Prop? {
  "MM" => :maypole
  "()" => :barrel
  "@@" => :sheep
  else => none
}

table arrow(facing: Facing) -> Str {
  :north => "^"
  :east  => ">"
  :south => "v"
  :west  => "<"
}

fn half(drawing: Str, side: Int) -> List<List<Text>> {
  drawing.lines().map(line => line.split('|').list()[side].words().list().map(cell => "{cell}"))
}

fn obstacles_in(rows: [List<Text>]) -> List<Obstacle> {
  var found = List<Obstacle>()
  for y, row in rows {
    for x, cell in row {
      if prop_drawn_as(cell) is some(prop) { found.push(Obstacle { spot: Spot { x, y }, prop }) }
    }
  }

  found
}

fn pose_in(rows: [List<Text>], member: Member) -> Pose? {
  for y, row in rows {
    for facing in Facing.all {
      if row.find("{member.initial}{arrow(facing)}") is some(x) {
        return Pose { spot: Spot { x, y }, facing }
      }
    }
  }

  none
}
