// A slow, plain dance, written from the rules in README.md. It calls none of the real rules, so
// that it doesn't share their mistakes. Calls are letters, and a facing is a way across and down.
import ./figure { Figure }
import ./green { Pose }

pub data Place { x: Int, y: Int, dx: Int, dy: Int }

// `did` is the letter of the dancer's latest step, or "-" if they waited.
pub data Walker {
  place: Place,
  lag: Int,
  did: Text = "-",
  has_bumped: Bool = false,
  has_clashed: Bool = false,
}

pub data Model { figure: Figure, letters: Text, side: List<Walker> }

pub fn place_of(pose: Pose) -> Place {
  (dx, dy) = match pose.facing {
    :north => (0, -1)
    :east => (1, 0)
    :south => (0, 1)
    :west => (-1, 0)
  }

  Place { x: pose.spot.x, y: pose.spot.y, dx, dy }
}

pub fn model_of(figure: Figure, letters: Str) -> Model {
  side = figure.start.map(dancer => Walker { place: place_of(dancer.pose), lag: dancer.lag })
  var model = Model { figure, letters: "", side }
  for letter in letters.chars { model = model.after("{letter}") }
  model
}

pub fn Model.is_on_mark(self, i: Int) -> Bool { @side[i].place == place_of(@figure.marks[i]) }

pub fn Model.is_over(self) -> Bool {
  for i in 0..@side.size {
    if not @is_on_mark(i) { return false }
  }

  true
}

pub fn Model.after(self, letter: Str) -> Model {
  if @is_over() { return self }
  letters = @letters + letter
  heard = @side.map(walker => {
    at = letters.size - 1 - walker.lag
    if at < 0 { "-" } else { "{letters[at..at + 1]}" }
  })

  from = @side.map(walker => walker.place)
  to = List.filled_by(from.size, i => wanted(@figure, from[i], heard[i]))
  bumped = List.filled_by(from.size, i => is_held(from, to, i))
  ends = List.filled_by(from.size, i => if bumped[i] { from[i] } else { to[i] })
  side = List.filled_by(from.size, i => {
    Place { x, y, dx, dy } = ends[i]
    has_clashed = ends.has(Place { x: x + dx, y: y + dy, dx: -dx, dy: -dy })
    lag = if has_clashed { 0 } else if bumped[i] { @side[i].lag + 1 } else { @side[i].lag }
    Walker { place: ends[i], lag, did: heard[i], has_bumped: bumped[i], has_clashed }
  })

  Model { figure: @figure, letters, side }
}

// Tries every history of up to this many more calls.
pub fn Model.can_finish(self, calls_left: Int) -> Bool {
  @is_over()
    or calls_left > 0 and ["H", "B", "L", "R"].any(it => @after(it).can_finish(calls_left - 1))
}

fn wanted(figure: Figure, from: Place, letter: Str) -> Place {
  Place { x, y, dx, dy } = from
  to = match letter {
    "H" => Place { x: x + dx, y: y + dy, dx, dy }
    "B" => Place { x: x - dx, y: y - dy, dx, dy }
    "L" => Place { x, y, dx: dy, dy: -dx }
    "R" => Place { x, y, dx: -dy, dy: dx }
    else => from
  }

  green = figure.green
  is_outside = to.x < 0 or to.y < 0 or to.x >= green.width or to.y >= green.height
  is_on_prop = green.obstacles.any(it => (it.spot.x, it.spot.y) == (to.x, to.y))
  if is_outside or is_on_prop { from } else { to }
}

// Walks up the file in front of a dancer, until it meets trouble or a gap, or has gone right round.
fn is_held(from: [Place], to: [Place], dancer: Int) -> Bool {
  if share_a_spot(from[dancer], to[dancer]) { return false }
  var i = dancer
  for _ in from {
    if to.count(other => share_a_spot(other, to[i])) > 1 { return true }
    in_front = from.find_where(other => share_a_spot(other, to[i])) else return false
    if share_a_spot(to[in_front], from[i]) { return true }
    i = in_front
  }

  false
}

fn share_a_spot(one: Place, other: Place) -> Bool { one.x == other.x and one.y == other.y }
