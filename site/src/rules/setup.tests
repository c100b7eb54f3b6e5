import ./figure
import ./green { Facing }
import ./programme

const paddock = of(figure.from_drawing("""
  C> .. .. Bv | .. .. .. ..
  .. @@ .. .. | .. .. .. ..
  A> .. .. .. | C> A> B> ..
  """))

fn at(x: Int, y: Int) -> Spot { Spot { x, y } }

fn refusal(wanted: Edit) -> Text {
  var changed = copy paddock
  fault = changed.apply(wanted) else return "allowed"
  expect changed == paddock
  fault.sentence()
}

test "an edit is refused with its reason" {
  expect refusal(:move(at(3, 0), at(1, 1))) == "That would put Ben and a sheep on one spot."
  expect refusal(:move(at(0, 2), at(0, 0))) == "That would put Ada and Old Col on one spot."
  expect refusal(:move(at(0, 2), at(0, 3))) == "That would leave Ada off the green."
  expect refusal(:add(Obstacle { spot: at(1, 1), prop: :barrel }))
    == "That would put a sheep and a barrel on one spot."
  expect refusal(:add(Obstacle { spot: at(-1, 1), prop: :maypole }))
    == "That would leave a maypole off the green."
  expect refusal(:width(3)) == "That would leave Ben off the green."
  for wanted in [Edit.width(7), :width(2), :depth(6), :depth(2)] {
    expect refusal(wanted) == "A green is 3 to 6 spots wide, and 3 to 5 deep."
  }

  for count in [2, 7] { expect refusal(:side(count)) == "A side has 3 to 6 dancers." }
}

test "each edit does just what it says" {
  var changed = copy paddock
  for wanted in [
    Edit.width(6),
    :depth(5),
    :move(at(3, 0), at(5, 4)),
    :turn(at(0, 2)),
    :remove(at(1, 1)),
    :add(Obstacle { spot: at(1, 0), prop: :barrel }),
    :side(6),
    :side(5),
  ] {
    expect changed.apply(wanted) is none
  }

  expect changed.green
    == Green { width: 6, height: 5, obstacles: [Obstacle { spot: at(1, 0), prop: :barrel }] }
  expect changed.dancers().map(it => (it.pose.spot.x, it.pose.spot.y, it.pose.facing, it.lag)) == [
    (0, 2, Facing.south, 0),
    (5, 4, :south, 1),
    (0, 0, :east, 3),
    (2, 0, :south, 0),
    (3, 0, :south, 1),
  ]
}

test "nobody joins unless there's room for all who would" {
  var crowded = of(figure.from_drawing("""
    A> B> C> | A> B> C>
    () () () | () () ()
    () () .. | () () ..
    """))
  expect crowded.apply(:side(5)) == :no_room and crowded.poses.size == 3
  expect crowded.apply(:side(4)) is none and crowded.poses[3].spot == at(2, 2)
}

test "each of the twelve is within the limits, so a draft can begin with it" {
  for piece in programme.pieces {
    expect of(piece.figure).fault() is none and of(piece.figure).dancers() == piece.figure.start
  }
}
