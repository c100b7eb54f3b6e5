// Advice for a player who is lost.
import ./calls { Call }
import ./dance { Dance }
import ./search

// `total` is how many calls the whole dance will have taken.
pub type Hint = try_call(call: Call, total: Int) | take_back(count: Int)

// Someone who can finish in this many more calls is helped to, even if that's over par.
const nearly_there = 4

// Returns none if the dance is finished.
pub fn for_dance(dance: Dance, par: Int) -> Hint? {
  made = dance.history.size
  if search.shortest_ending(dance, max(par - made, nearly_there)) is some(ending) {
    return :try_call(try ending.first(), made + ending.size)
  }

  for kept in reverse 0..min(made, par) {
    if search.shortest_ending(dance.rewound_to(kept), par - kept) is not none {
      return :take_back(made - kept)
    }
  }

  panic("the piece can't be finished at par")
}

pub fn Hint.sentence(self) -> Text {
  match self {
    :try_call(call, total) => "Try “{call.label}”. It leads to a finish on call {total}."
    :take_back(count) => "Undo {count.with_noun("call", "calls")} to get back on course for par."
  }
}
