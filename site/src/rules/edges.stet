// Which dancers' places on the ribbon are out of view. Distances are in columns, from its right
// end.

pub type Edge = left | right

// The stretch of the ribbon that's scrolled into view.
pub data Stretch { from: F64, to: F64 }

// The list at an edge covers this much of the ribbon, while there's anyone on it.
pub const list_width = 1.5

// A column can lose this much from a side, and its dancers can still be read.
const slack = 0.1

// Returns the indexes of the dancers who are past this edge, or under the list that's then there.
pub fn beyond(edge: Edge, shown: Stretch, lags: [Int]) -> List<Int> {
  overhangs = lags.map(lag => match edge {
    :left => F64(lag + 1) - shown.to
    :right => shown.from - F64(lag)
  })

  var found = List<Int>()
  if not overhangs.any(overhang => overhang > slack) { return found }
  for i, overhang in overhangs {
    if overhang + list_width > slack { found.push(i) }
  }

  found
}

test "a dancer is listed if they're out of view, or the list would hide them" {
  expect beyond(:left, Stretch { from: 0.0, to: 6.0 }, [0, 5, 4]) == []
  expect beyond(:left, Stretch { from: 0.0, to: 6.0 }, [6, 3, 4]) == [0, 2]
  expect beyond(:right, Stretch { from: 0.0, to: 6.0 }, [0, 1, 9]) == []
  expect beyond(:right, Stretch { from: 2.5, to: 8.5 }, [2, 4, 3]) == [0, 2]
}
