// Who bumps when everyone moves at once.
import ./green { Spot }

// Where a dancer is, and where they mean to be. The two are the same for one who turns or waits.
pub data Move { from: Spot, to: Spot }

// Returns, for each move, whether it ends in a bump, which leaves the dancer where they were.
pub fn find(moves: [Move]) -> List<Bool> {
  claim result.size == moves.size
  claim every i in 0..moves.size { result[i] == is_blocked(moves, result, i) }

  // A ring could meet that claim by each blocking the next. This one says that they all go round.
  claim every group: Set<Int> { spares(moves, result, group) }

  // A bump can stop whoever was following, so this goes on until it finds no more.
  var bumped = List.filled(moves.size, false)
  while next_bump(moves, bumped) is some(found) {
    invariant bumped.size == moves.size
    invariant every i in 0..moves.size { not bumped[i] or is_blocked(moves, bumped, i) }
    invariant every group: Set<Int> { spares(moves, bumped, group) }
    decreases bumped.count_of(false)

    bumped[found] = true
  }

  bumped
}

// Whether nobody in the group has bumped, if they only need each other to get out of the way.
spec fn spares(moves: [Move], bumped: [Bool], group: Set<Int>) -> Bool {
  if can_go_together(moves, group) {
    every i, is_bump in bumped { not (is_bump and group.has(i)) }
  }
}

// Whether each in the group aims for a spot that nobody else does, and that's empty or is being
// left by another of the group who isn't coming the other way.
spec fn can_go_together(moves: [Move], group: Set<Int>) -> Bool {
  every i, one in moves {
    every j, other in moves {
      if group.has(i) and j != i {
        other.to != one.to and if other.from == one.to { group.has(j) and other.to != one.from }
      }
    }
  }
}

fn next_bump(moves: [Move], bumped: [Bool]) -> Int? {
  for i in 0..moves.size {
    if not bumped[i] and is_blocked(moves, bumped, i) { return i }
  }

  none
}

// A hop is blocked by anyone who aims for the same spot, comes the other way, or can't leave it.
pub fn is_blocked(moves: [Move], bumped: [Bool], i: Int) -> Bool {
  move = moves[i]
  if move.to == move.from { return false }
  for j, other in moves {
    if j == i { continue }
    if other.to == move.to { return true }
    if other.from == move.to and (other.to == move.from or bumped[j]) { return true }
  }

  false
}
