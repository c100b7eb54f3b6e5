// Who bumps when everyone moves at once.
import ./green { Spot }

// Where a dancer is, and where they mean to be. The two are the same for one who turns or waits.
pub data Move { from: Spot, to: Spot }

// Returns, for each move, whether it ends in a bump, which leaves the dancer where they were.
pub fn find(moves: [Move]) -> List<Bool> {
  claim result.size == moves.size
  claim every i in 0..moves.size { result[i] == is_blocked(moves, result, i) }

  // A bump can stop whoever was following, so this goes on until it finds no more.
  var bumped = List.filled(moves.size, false)
  while next_bump(moves, bumped) is some(found) {
    invariant bumped.size == moves.size
    invariant every i in 0..moves.size { not bumped[i] or is_blocked(moves, bumped, i) }

    bumped[found] = true
  }

  bumped
}

fn next_bump(moves: [Move], bumped: [Bool]) -> Int? {
  for i in 0..moves.size {
    if not bumped[i] and is_blocked(moves, bumped, i) { return i }
  }

  none
}

// A hop is blocked by anyone who aims for the same spot, comes the other way, or can't leave it.
pub fn is_blocked(moves: [Move], bumped: [Bool], i: Int) -> Bool {
  move = moves[i]
  if move.to == move.from { return false }
  for j, other in moves {
    if j == i { continue }
    if other.to == move.to { return true }
    if other.from == move.to and (other.to == move.from or bumped[j]) { return true }
  }

  false
}
