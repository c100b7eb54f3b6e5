import ./calls { Call }
import ./figure { Figure }
import ./green { Facing, Pose, Spot }
import ./model { Place, model_of }
import ./programme
import ./puzzle { Puzzle }
import ./setup

// A shortest answer for each piece, in the programme's order. These were found by a separate
// program, which tried every history.
pub const shortest: List<Text> = [
  "HHHR", "HLHL", "HHRBR", "HRHHLH", "HHRHL", "HHRHR", "HLLLHH", "HHLHHL", "LHHLHLL", "HRHHLLL",
  "HLHRRBR", "HLRHLLLHR",
]

pub fn called(letters: Str) -> List<Call> { calls.read(letters) else panic("not a history") }

// Returns the puzzle whose formation is where these calls leave the side, by the plain model.
pub fn made(title: Str, start: Figure, letters: Str) -> Puzzle {
  nowhere = Pose { spot: Spot { x: -1, y: -1 }, facing: :north }
  endless = Figure { ..start, marks: List.filled(start.start.size, nowhere) }
  marks = model_of(endless, letters).side.map(walker => {
    Place { x, y, dx, dy } = walker.place
    facing = Facing.all.first_where(it => (it.dx, it.dy) == (dx, dy)) else panic("not a facing")
    Pose { spot: Spot { x, y }, facing }
  })

  Puzzle { title, start: setup.of(start), marks }
}

pub const hey = programme.pieces[0].figure

// A small dance with an obstacle and an awkward title. Its par is 5, by HLRHL.
pub const rhyz_figure = figure.from_drawing("""
  C> .. .. Bv | .. C^ .. ..
  .. @@ .. .. | .. @@ .. ..
  A> .. .. .. | .. .. A^ Bv
  """)

pub const rhyz = Puzzle {
  title: "Rhyz & <Co> #1 é",
  start: setup.of(rhyz_figure),
  marks: rhyz_figure.marks,
}
