// The calls that the player is looking at before they make one, and which of those is previewed.
import ./calls { Call }

pub type Means = mouse | finger | arrow_key | tab_key
pub data Look { means: Means, call: Call }

// `open` has the looks that have begun and not ended, the earliest first.
pub type Looks { open: List<Look> }

pub fn Looks.new() -> Looks {
  claim result.previewed() is none

  Looks { open: [] }
}

pub fn Looks.previewed(self) -> Call? { @open.last()?.call }

// A key that's held down is heard again and again, which doesn't make its look any later.
pub fn Looks.begin(edit self, look: Look) {
  claim if (old @open).has(look) { identical(self, old self) } else { @previewed() == look.call }
  claim (old @open).is_prefix_of(@open)

  if not @open.has(look) { @open.push(look) }
}

pub fn Looks.end(edit self, look: Look) {
  // It's never left behind, and the others go on in their order.
  claim not @open.has(look)
  claim @open == (old @open).filter(other => other != look)

  @open.retain(other => other != look)
}
