// Looks for the shortest way to finish a dance.
import ./beat { Dancer }
import ./calls { Call }
import ./dance { Dance }
import ./figure { Figure }
import ./green { Pose }

// Returns the fewest calls that finish the dance, if it can be done in `limit` or fewer.
pub fn shortest_ending(dance: Dance, limit: Int) -> List<Call>? {
  var history = copy dance.history
  for length in 0..=limit {
    if extend(dance.figure, dance.dancers, edit history, length) {
      return history[dance.history.size..]
    }
  }

  none
}

// Adds calls to the history until the dance is finished, or else leaves it as it was.
fn extend(figure: Figure, dancers: [Dancer], edit history: List<Call>, calls_left: Int) -> Bool {
  if figure.is_formed(dancers) { return true }
  for i, dancer in dancers {
    if fewest_steps(dancer.pose, figure.marks[i]) > calls_left { return false }
  }

  for call in Call.all {
    history.push(call)
    moved = beat.perform(figure.green, dancers, history).map(step => step.after)
    if extend(figure, moved, edit history, calls_left - 1) { return true }
    history.truncate(history.size - 1)
  }

  false
}

// Even with the green to themselves, a dancer needs this many hops and turns.
fn fewest_steps(from: Pose, to: Pose) -> Int {
  (dx, dy) = (to.spot.x - from.spot.x, to.spot.y - from.spot.y)
  is_off_to_one_side = dx * from.facing.dy != dy * from.facing.dx
  turns = if to.facing == from.facing.left() or to.facing == from.facing.right() {
    1
  } else if to.facing != from.facing or is_off_to_one_side {
    2
  } else {
    0
  }

  dx.abs() + dy.abs() + turns
}
