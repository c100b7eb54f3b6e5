// The calls, what each asks of a dancer, and which of them a lag points to.
import ./green { Green, Pose, is_clockwise }

pub table Call | label: Str   | letter: Str {
  hop          | "Hop"        | "H"
  back         | "Hop back"   | "B"
  left         | "Turn left"  | "L"
  right        | "Turn right" | "R"
}

// A history is written with a letter for each call, as in "HHLB".
pub fn write(history: [Call]) -> Text {
  claim result.bytes == history.map(letter_of)

  history.map(call => call.letter).join("")
}

pub fn read(letters: Str) -> List<Call>? {
  claim (result is not none) == every byte in letters.bytes { byte is 'H' | 'B' | 'L' | 'R' }
  claim if result is some(found) { found.map(letter_of) == letters.bytes }

  var history = List<Call>()
  for letter in letters.chars {
    invariant history.map(letter_of) + _rest.bytes == letters.bytes

    history.push(try Call.all.first_where(call => call.letter == "{letter}"))
  }

  history
}

pub proof fn reads_back(history: [Call]) { claim read(write(history)) == history }

// Saves and links that are already out there use these letters, whatever the table comes to say.
pub spec fn letter_of(call: Call) -> u8 {
  match call {
    :hop => 'H'
    :back => 'B'
    :left => 'L'
    :right => 'R'
  }
}

// Returns the call that is `lag` places before the latest, or none if the history is too short.
pub fn call_at(history: [Call], lag: Int) -> Call? {
  if 0 <= lag < history.size { history[history.size - 1 - lag] } else { none }
}

// Returns where a call takes a dancer who meets nobody. One who has no call yet waits, and one
// whose way is closed by the edge or an obstacle hops on the spot.
pub fn aim(green: Green, from: Pose, call: Call?) -> Pose {
  claim if call is none { result == from }

  // A hop goes one spot whenever that spot is open, and never turns the dancer.
  claim if call is some(:hop | :back) {
    target = if call == :hop { from.ahead() } else { from.behind() }
    result.facing == from.facing
      and result.spot == if green.is_open(target) { target } else { from.spot }
  }

  // A turn is a quarter turn on the spot. Every dancer in a Dance is on open ground.
  claim if call == :right and green.is_open(from.spot) {
    result.spot == from.spot and is_clockwise(from.facing, result.facing)
  }

  claim if call == :left and green.is_open(from.spot) {
    result.spot == from.spot and is_clockwise(result.facing, from.facing)
  }

  // Whatever the call, nobody hops onto closed ground, goes two spots, or both hops and turns.
  claim result.spot == from.spot or green.is_open(result.spot)
  claim (result.spot.x - from.spot.x).abs() + (result.spot.y - from.spot.y).abs() <= 1
  claim result.spot == from.spot or result.facing == from.facing

  wanted = match call {
    some(:hop) => Pose { ..from, spot: from.ahead() }
    some(:back) => Pose { ..from, spot: from.behind() }
    some(:left) => Pose { ..from, facing: from.facing.left() }
    some(:right) => Pose { ..from, facing: from.facing.right() }
    none => from
  }

  if green.is_open(wanted.spot) { wanted } else { from }
}
