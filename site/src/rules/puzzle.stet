// A dance that a player has made, as it's saved and sent, and the working out of its par.
import bytes { Bytes }
import unicode
import ./calls { Call }
import ./dance { Dance }
import ./figure { Figure }
import ./green { Pose }
import ./programme { Piece }
import ./search
import ./setup { Setup }

pub const most_calls = 9
pub const longest_title = 40

// One that comes from a link or a save may break any limit, and may have no answer.
pub data Puzzle { title: Text, start: Setup, marks: List<Pose> }
pub Puzzle is Bytes

pub fn of(piece: Piece) -> Puzzle {
  Puzzle { title: piece.title, start: setup.of(piece.figure), marks: piece.figure.marks }
}

// Returns none if the start or the formation breaks a limit, or if they're the same.
pub fn Puzzle.figure(self) -> Figure? {
  claim never panics
  claim (result is not none)
    == (setup.is_fit(@start)
      and setup.is_fit(Setup { green: @start.green, poses: @marks })
      and @marks.size == @start.poses.size
      and @marks != @start.poses)

  claim if result is some(figure) { setup.of(figure) == @start and figure.marks == @marks }

  formation = Setup { green: @start.green, poses: @marks }
  if @start.fault() is not none or formation.fault() is not none { return none }
  if @marks.size != @start.poses.size or @marks == @start.poses { return none }
  Figure { green: @start.green, start: @start.dancers(), marks: @marks }
}

// Characters are counted as a reader sees them, so a letter with its accents is one.
pub fn is_title(text: Str) -> Bool {
  unicode.trim(text) == text and 1 <= unicode.grapheme_count(text) <= longest_title
}

// Only `solve` makes one of these, so no dance can be added with a par that's wrong.
pub type Solved { pub readonly puzzle: Puzzle, pub readonly answer: Dance }
  claim @puzzle.figure() == @answer.figure and @answer.is_finished()
  claim 1 <= @answer.history.size <= 9
  claim every other: Dance {
    if other.figure == @answer.figure and other.is_finished() {
      other.history.size >= @answer.history.size
    }
  }

// This can take seconds on a slow device.
pub fn solve(puzzle: Puzzle) -> Solved? {
  claim if result is some(solved) { solved.puzzle == puzzle }

  // It only gives up on a puzzle that breaks a limit, or that no nine calls can finish.
  claim every danced: Dance {
    if puzzle.figure() == danced.figure and danced.is_finished() and danced.history.size <= 9 {
      result is not none
    }
  }

  figure = try puzzle.figure()
  answer: List<Call> = try search.shortest_ending(Dance(figure), most_calls)
  Solved { puzzle, answer: dance.replay(figure, answer) }
}
