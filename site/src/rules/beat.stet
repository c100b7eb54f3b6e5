// One beat of a dance: everyone performs their call, then bumps are settled, and then clashes.
import ./bumps { Move }
import ./calls { Call }
import ./green { Green, Pose }

pub data Dancer { pose: Pose, lag: Int }

// What one dancer did on one beat. `call` is none while their lag points before the first call.
pub data Step { before: Dancer, call: Call?, is_bump: Bool, is_clash: Bool, after: Dancer }

// Whether everyone is on open ground, has a spot of their own, and isn't ahead of the calls.
pub fn is_sound(green: Green, dancers: [Dancer]) -> Bool {
  for i, dancer in dancers {
    if dancer.lag < 0 or not green.is_open(dancer.pose.spot) { return false }
    if dancers[..i].any(other => other.pose.spot == dancer.pose.spot) { return false }
  }

  true
}

// Returns each dancer's step on the beat of the last call in `history`.
pub fn perform(green: Green, dancers: [Dancer], history: [Call]) -> List<Step> {
  claim result.size == dancers.size
  claim every i, step in result { step.before == dancers[i] }

  // Each dancer performs exactly the call that their lag points to, unless a bump holds them.
  claim every step in result {
    if 0 <= step.before.lag < history.size {
      step.call == history[history.size - 1 - step.before.lag]
    } else {
      step.call is none
    }
  }

  claim every step in result {
    step.after.pose == if step.is_bump { step.before.pose } else { aim_of(green, step) }
  }

  // Dancers who aim for the same spot both stay put.
  claim every i, one in result {
    every j, other in result {
      if i != j and aim_of(green, one).spot == aim_of(green, other).spot {
        one.after.pose.spot == one.before.pose.spot
      }
    }
  }

  // Nobody bumps without someone else there to bump into, and nobody ends on another's spot.
  claim every i, one in result {
    if one.is_bump {
      aim_of(green, one).spot != one.before.pose.spot and any j, other in result {
        j != i
          and (aim_of(green, other).spot == aim_of(green, one).spot
            or other.is_bump and other.before.pose.spot == aim_of(green, one).spot)
      }
    }
  }

  // Bumps can't be each other's cause. A lone dancer, a file or a ring with a clear way all go.
  claim every group: Set<Int> {
    if has_clear_way(green, result, group) {
      every i, step in result { not (group.has(i) and step.is_bump) }
    }
  }

  claim if is_sound(green, dancers) { is_sound(green, result.map(step => step.after)) }

  // No two dancers pass through each other.
  claim every one in result {
    every other in result {
      one.before.pose.spot == other.before.pose.spot
        or one.after.pose.spot != other.before.pose.spot
        or other.after.pose.spot != one.before.pose.spot
    }
  }

  // A pair who end face to face clash, and are back in time. Otherwise a bump costs one count.
  claim every one in result {
    one.is_clash == any other in result {
      one.after.pose.ahead() == other.after.pose.spot
        and other.after.pose.ahead() == one.after.pose.spot
    }
  }

  claim every step in result {
    step.after.lag
      == if step.is_clash {
        0
      } else if step.is_bump {
        step.before.lag + 1
      } else {
        step.before.lag
      }
  }

  heard = dancers.map(dancer => calls.call_at(history, dancer.lag))
  aims = List.filled_by(dancers.size, i => calls.aim(green, dancers[i].pose, heard[i]))
  moves = List.filled_by(dancers.size, i => Move { from: dancers[i].pose.spot, to: aims[i].spot })
  bumped = bumps.find(moves)
  poses = List.filled_by(dancers.size, i => if bumped[i] { dancers[i].pose } else { aims[i] })

  List.filled_by(dancers.size, i => {
    is_clash = poses.any(other => are_face_to_face(poses[i], other))
    after = Dancer { pose: poses[i], lag: next_lag(dancers[i].lag, bumped[i], is_clash) }
    Step { before: dancers[i], call: heard[i], is_bump: bumped[i], is_clash, after }
  })
}

spec fn aim_of(green: Green, step: Step) -> Pose { calls.aim(green, step.before.pose, step.call) }

// Whether each in the group aims for a spot that nobody else does, and that's empty or is being
// left by another of the group who isn't coming the other way.
spec fn has_clear_way(green: Green, steps: [Step], group: Set<Int>) -> Bool {
  every i, one in steps {
    every j, other in steps {
      if group.has(i) and j != i {
        aim_of(green, other).spot != aim_of(green, one).spot
          and if other.before.pose.spot == aim_of(green, one).spot {
            group.has(j) and aim_of(green, other).spot != one.before.pose.spot
          }
      }
    }
  }
}

pub fn are_face_to_face(one: Pose, other: Pose) -> Bool {
  one.ahead() == other.spot and other.ahead() == one.spot
}

fn next_lag(lag: Int, is_bump: Bool, is_clash: Bool) -> Int {
  if is_clash { 0 } else if is_bump { lag + 1 } else { lag }
}
