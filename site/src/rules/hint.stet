// Advice for a player who is lost.
import extra/undo
import ./calls { Call }
import ./dance { Dance }
import ./search

// `total` is how many calls the whole dance will have taken.
pub type Hint = try_call(call: Call, total: Int) | take_back(count: Int) | start_again

// Someone who can finish in this many more calls is helped to, even if that's over par.
const nearly_there = 4

// Returns none if the dance is finished. `undos` is how many steps Undo can still go back.
pub fn for_dance(dance: Dance, par: Int, undos: Size) -> Hint? {
  // A hint never asks for more undos than the player has, or to take back calls that aren't there.
  claim if result is some(:take_back(count)) { 1 <= count <= min(undos, dance.history.size) }

  // Nobody is told to start again who could undo every call, or has made none.
  claim if result is some(:start_again) { undos < dance.history.size }

  made = dance.history.size
  if search.shortest_ending(dance, max(par - made, nearly_there)) is some(ending) {
    return :try_call(try ending.first(), made + ending.size)
  }

  for kept in reverse 0..min(made, par) {
    if search.shortest_ending(dance.rewound_to(kept), par - kept) is not none {
      return if made - kept <= undos { :take_back(made - kept) } else { :start_again }
    }
  }

  panic("the piece can't be finished at par")
}

// Undo forgets its oldest steps and doesn't say how many it has, so they're tried on a copy.
pub fn undos_in(changes: undo.History<List<Call>>) -> Size {
  var trial = copy changes, calls = List<Call>(), count: Size = 0
  while trial.undo(edit calls) { count += 1 }
  count
}

pub fn Hint.sentence(self) -> Text {
  match self {
    :try_call(call, total) => "Try “{call.label}”. It leads to a finish on call {total}."
    :take_back(count) => "Undo {count.with_noun("call", "calls")} to get back on course for par."
    :start_again => "Start again to get back on course for par."
  }
}
