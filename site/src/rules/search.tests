import ./answers { called, shortest }
import ./dance
import ./green { Facing, Green, Spot }
import ./programme

// Tries every history, with no cleverness to get wrong.
fn plain_shortest(so_far: Dance, limit: Int) -> Int? {
  if so_far.is_finished() { return 0 }
  if limit == 0 { return none }
  Call.all
    .filter_map(call => {
      var next = copy so_far
      next.call(call)
      1 + (try plain_shortest(next, limit - 1))
    })
    .min()
}

test "the search agrees with trying everything" {
  index = each(0..shortest.size)
  stray = each("", "H", "L", "B")
  answer = called(shortest[index])
  opening = answer[..answer.size - 2] + called(stray)
  figure = programme.pieces[index].figure
  so_far = dance.replay(figure, opening)
  found = shortest_ending(so_far, 4)
  expect found.map(ending => ending.size) == plain_shortest(so_far, 4)
  if found is some(ending) { expect dance.replay(figure, opening + ending).is_finished() }
}

// If this holds for every step, the estimate is never too high, and the search misses nothing.
test "one step never lowers the estimate by more than one" (from: Facing, to: Facing, call: Call) {
  start = Pose { spot: Spot { x: 2, y: 2 }, facing: from }
  moved = calls.aim(Green { width: 5, height: 5 }, start, call)
  for x in 0..5 {
    for y in 0..5 {
      mark = Pose { spot: Spot { x, y }, facing: to }
      expect fewest_steps(start, mark) <= fewest_steps(moved, mark) + 1
      expect (fewest_steps(start, mark) == 0) == (start == mark)
    }
  }
}
