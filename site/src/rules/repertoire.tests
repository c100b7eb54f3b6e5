import ./answers { hey, made, rhyz }
import ./green { Obstacle, Spot }

fn add(edit all: Repertoire, id: Str, added: Puzzle) -> Text {
  all.add(id, puzzle.solve(added) else panic("it has no answer")).id
}

fn listed(all: Repertoire) -> List<Text> { all.pieces().map(it => "{it.id} {it.title} {it.par}") }

test "dances are listed oldest first, and may share a title" {
  var all = Repertoire {}
  expect add(edit all, "a", made("Twins", hey, "H")) == "a"
  expect add(edit all, "b", made("Twins", hey, "LLLLLLLL")) == "b"
  expect listed(all) == ["a Twins 1", "b Twins 4"]
  all.remove("a")
  expect add(edit all, "c", made("Twins", hey, "H")) == "c"
  expect listed(all) == ["b Twins 4", "c Twins 1"]
}

test "a dance that's there already isn't added, whatever its title or the order of its obstacles" {
  var all = Repertoire {}
  var beans = puzzle.of(programme.pieces[3])
  beans.start.green.obstacles.reverse()
  expect add(edit all, "a", beans) == "bean-setting"
  expect add(edit all, "b", made("Mine", hey, "LLLLHHHR")) == "shepherds-hey"
  expect add(edit all, "c", rhyz) == "c"
  expect add(edit all, "d", Puzzle { ..rhyz, title: "Other" }) == "c"
  expect listed(all) == ["c {rhyz.title} 5"]
}

test "a dance that differs in anything else is another dance" {
  var all = Repertoire {}, other = copy rhyz
  match each(0..6) {
    0 => other.start.green.width = 5
    1 => other.start.green.height = 4
    2 => other.start.green.obstacles[0].prop = :barrel
    3 => other.start.green.obstacles.push(Obstacle { spot: Spot { x: 0, y: 1 }, prop: :sheep })
    4 => other.start.poses[0].spot.x = 1
    else => other = made(rhyz.title, answers.rhyz_figure, "H")
  }

  (first, second) = each((rhyz, other), (other, rhyz))
  expect add(edit all, "a", first) == "a" and add(edit all, "b", second) == "b"
}

test "a saved dance that its answer doesn't finish is left out, and the others stay" {
  var all = Repertoire { kept: [Kept { id: "a", puzzle: rhyz, answer: each("HLH", "", "?") }] }
  expect add(edit all, "b", rhyz) == "b" and listed(all) == ["b {rhyz.title} 5"]
}
