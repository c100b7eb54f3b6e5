// Advice for a player who is lost.
import ./calls { Call }
import ./dance { Dance }
import ./search

// `total` is how many calls the whole dance will have taken. `take_back` is for undos that each
// take back the latest call, and `retrace` for those that have a changed call among them.
pub type Hint =
  | try_call(call: Call, total: Int)
  | take_back(count: Int)
  | retrace(count: Int)
  | start_again

// Someone who can finish in this many more calls is helped to, even if that's over par.
const nearly_there = 4

// Returns none if the dance is finished. `earlier` has the calls that each undo in turn would
// leave.
pub fn for_dance(danced: Dance, par: Int, earlier: [List<Call>]) -> Hint? {
  // A hint never asks for more undos than the player has.
  claim if result is some(:take_back(count) | :retrace(count)) { 1 <= count <= earlier.size }

  // If it says to undo some calls, they're there, and that many undos take back just those.
  claim if result is some(:take_back(count)) {
    count <= danced.history.size
      and earlier[count - 1] == danced.history[..danced.history.size - count]
  }

  // Nobody is told to start again who could undo every call, or has made none.
  claim if result is some(:start_again) { not danced.history.is_empty() and not earlier.has([]) }

  made = danced.history.size
  if search.shortest_ending(danced, max(par - made, nearly_there)) is some(ending) {
    return :try_call(try ending.first(), made + ending.size)
  }

  // Changing a call back and forth leaves the same calls many times, and a search is slow.
  var tried = Set<List<Call>>()
  for at, calls in earlier {
    if calls.size >= par or tried.has(calls) { continue }
    tried.add(calls)
    if search.shortest_ending(dance.replay(danced.figure, calls), par - calls.size) is not none {
      count = at + 1
      is_all_calls = count <= made and calls == danced.history[..made - count]
      return if is_all_calls { :take_back(count) } else { :retrace(count) }
    }
  }

  if made == 0 or earlier.has([]) { panic("the piece can't be finished at par") }
  :start_again
}

pub fn Hint.sentence(self) -> Text {
  match self {
    :try_call(call, total) => "Try “{call.label}”. It leads to a finish on call {total}."
    :take_back(count) => "Undo {count.with_noun("call", "calls")} to get back on course for par."
    :retrace(count) => "Undo {count.with_noun("step", "steps")} to get back on course for par."
    :start_again => "Start again to get back on course for par."
  }
}
