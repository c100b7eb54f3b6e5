// Looks for the shortest way to finish a dance.
import ./beat { Dancer }
import ./calls { Call }
import ./dance { Dance, side_after }
import ./figure { Figure }
import ./green { Pose, is_clockwise }

// Returns the fewest calls that finish the dance, if it can be done in `limit` or fewer.
pub fn shortest_ending(dance: Dance, limit: Int) -> List<Call>? {
  claim if result is some(ending) { ending.size <= limit }

  // What it finds does finish the dance.
  claim every other: Dance {
    if result is some(ending)
        and passes(other, dance.figure, dance.dancers, dance.history)
        and other.history == dance.history + ending {
      other.is_finished()
    }
  }

  // It misses no finish within the limit, and finds none that's longer than another.
  claim every other: Dance {
    if passes(other, dance.figure, dance.dancers, dance.history)
        and ends_by(other, dance.history.size + limit) {
      result is some(ending) and dance.history.size + ending.size <= other.history.size
    }
  }

  var history = copy dance.history
  for length in 0..=limit {
    // Every shorter length has been ruled out, so the first ending that's found is a shortest.
    invariant history == dance.history and every other: Dance {
      not (passes(other, dance.figure, dance.dancers, history)
        and ends_by(other, history.size + length - 1))
    }

    if extend(dance.figure, dance.dancers, edit history, length) {
      return history[dance.history.size..]
    }
  }

  none
}

// Whether a dance of this figure began with these calls, which left the dancers like this.
spec fn passes(danced: Dance, figure: Figure, dancers: [Dancer], history: [Call]) -> Bool {
  danced.figure == figure
    and history.is_prefix_of(danced.history)
    and side_after(figure, danced.beats, history.size) == dancers
}

spec fn ends_by(danced: Dance, count: Int) -> Bool {
  danced.is_finished() and danced.history.size <= count
}

// Adds calls to the history until the dance is finished, or else leaves it as it was.
fn extend(figure: Figure, dancers: [Dancer], edit history: List<Call>, calls_left: Int) -> Bool {
  claim if not result { history == old history }
  claim (old history).is_prefix_of(history)
  claim history.size <= (old history).size + max(calls_left, 0)
  claim every other: Dance {
    if passes(other, figure, dancers, old history) and result and other.history == history {
      other.is_finished()
    }
  }

  claim every other: Dance {
    if passes(other, figure, dancers, old history)
        and ends_by(other, (old history).size + calls_left) {
      result
    }
  }

  if figure.is_formed(dancers) { return true }
  if calls_left <= 0 { return false }
  for i, dancer in dancers {
    if fewest_steps(dancer.pose, figure.marks[i]) > calls_left {
      prove every other: Dance {
        not (passes(other, figure, dancers, history) and ends_by(other, history.size + calls_left))
      } by {
        if passes(other, figure, dancers, history) and other.is_finished() {
          takes_at_least_the_fewest(other, history.size, i)
        }
      }

      return false
    }
  }

  for at, call in Call.all {
    invariant history == old history
    invariant every other: Dance {
      if passes(other, figure, dancers, history) and ends_by(other, history.size + calls_left) {
        history.size < other.history.size and not Call.all[..at].has(other.history[history.size])
      }
    }

    history.push(call)
    moved = beat.perform(figure.green, dancers, history).map(step => step.after)
    if extend(figure, moved, edit history, calls_left - 1) { return true }
    history.truncate(history.size - 1)
  }

  false
}

// Even with the green to themselves, a dancer needs this many hops and turns.
fn fewest_steps(from: Pose, to: Pose) -> Int {
  claim result == steps_between(from, to)

  (dx, dy) = (to.spot.x - from.spot.x, to.spot.y - from.spot.y)
  is_off_to_one_side = dx * from.facing.dy != dy * from.facing.dx
  turns = if to.facing == from.facing.left() or to.facing == from.facing.right() {
    1
  } else if to.facing != from.facing or is_off_to_one_side {
    2
  } else {
    0
  }

  dx.abs() + dy.abs() + turns
}

// The same number, in arithmetic that can't overflow.
spec fn steps_between(from: Pose, to: Pose) -> Int {
  (across, down) = ((to.spot.x - from.spot.x).abs(), (to.spot.y - from.spot.y).abs())
  sideways = if from.facing is :north | :south { across } else { down }
  if is_clockwise(from.facing, to.facing) or is_clockwise(to.facing, from.facing) {
    across + down + 1
  } else if from.facing == to.facing and sideways == 0 {
    across + down
  } else {
    across + down + 2
  }
}

// So the search loses nothing by giving up on a dancer who is too far from their mark.
proof fn takes_at_least_the_fewest(danced: Dance, count: Int, i: Int) {
  require danced.is_finished() and 0 <= count <= danced.beats.size and 0 <= i < danced.dancers.size
  decreases danced.beats.size - count

  spec side = side_after(danced.figure, danced.beats, count)
  claim steps_between(side[i].pose, danced.figure.marks[i]) <= danced.beats.size - count

  if count < danced.beats.size { takes_at_least_the_fewest(danced, count + 1, i) }
}
