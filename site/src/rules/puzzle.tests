import random
import ./answers { made, rhyz, rhyz_figure }
import ./green { Facing, Green, Obstacle, Spot }
import ./model { model_of }
import ./programme

fn par(puzzle: Puzzle) -> Int? { solve(puzzle)?.answer.history.size }

test "par is often less than the maker took" {
  (hey, garters) = (programme.pieces[0].figure, programme.pieces[11].figure)
  expect made(rhyz.title, rhyz_figure, "HLHRHL") == rhyz and par(rhyz) == 5
  expect par(made("", hey, "H")) == 1 and par(made("", hey, "LLLLLLLL")) == 4
  expect par(made("", garters, "HRHLHHLBR")) == 9 and par(made("", garters, "HLHRHLHRH")) == 8
}

test "a puzzle that breaks a limit, or can't be finished in one to nine calls, has no par" {
  var broken = copy rhyz
  match each(0..8) {
    0 => broken.start.poses[1].spot = Spot { x: 1, y: 1 }
    1 => broken.start.green.width = 7
    2 => broken.marks = copy broken.start.poses
    3 => broken.marks.truncate(2)
    4 => broken.marks[0].spot.x = Int.max_value()
    5 => broken.start.poses = List.filled(7, broken.marks[0])
    6 => broken.start.green.obstacles.push(copy broken.start.green.obstacles[0])
    else => for spot in [Spot { x: 0, y: 1 }, Spot { x: 1, y: 2 }] {
      broken.start.green.obstacles.push(Obstacle { spot, prop: :barrel })
    }
  }

  expect par(broken) is none
}

fn draw_start(edit rng: random.Rng) -> Figure {
  var ground = Green { width: 3 + rng.below(4), height: 3 + rng.below(3) }
  var spots = List.filled_by(ground.width * ground.height, i => Spot {
    x: i % ground.width,
    y: i / ground.width,
  })

  rng.shuffle(edit spots)
  ground.obstacles = spots[6..6 + rng.below(4)].map(spot => Obstacle { spot, prop: :sheep })
  var poses = List<Pose>()
  for spot in spots[..3 + rng.below(4)] {
    poses.push(Pose { spot, facing: Facing.all[rng.below(4)] })
  }

  Figure { green: ground, start: Setup { green: ground, poses }.dancers(), marks: poses }
}

test "on any green, the plain model can finish in par and in no fewer" {
  var rng = random.new(each(0..60))
  var letters = ""
  for _ in 0..=rng.below(7) { letters.add(["H", "H", "B", "L", "R"][rng.below(5)]) }
  puzzle = made("", draw_start(edit rng), letters)
  if puzzle.marks == puzzle.start.poses { return }
  answer = solve(puzzle)?.answer else panic("the maker's own calls finish it")
  expect model_of(answer.figure, calls.write(answer.history)).is_over()
  expect not model_of(answer.figure, "").can_finish(answer.history.size - 1)
}

test "a title has 1 to 40 characters, and no space round it" {
  for title in ["x", "a  b", "é".repeat(40), "e\u{301}".repeat(40), "🇬🇧".repeat(40)] {
    expect is_title(title)
  }

  for title in ["", " ", " x", "x\u{a0}", "x".repeat(41)] { expect not is_title(title) }
}
