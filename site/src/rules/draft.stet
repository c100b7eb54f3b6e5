// A dance that the player is still making.
import json { Json }
import unicode
import ./calls { Call }
import ./dance { Dance }
import ./figure { Figure }
import ./puzzle { Puzzle }
import ./setup { Setup }

pub type Task = setting_out | calling

// One that isn't open waits while the player is at another dance.
pub data Draft {
  start: Setup,
  history: List<Call> = [],
  title: Text = "",
  doing: Task = :setting_out,
  is_open: Bool = true,
} where start.fault() is none and history.size <= puzzle.most_calls

pub Draft is Json

pub fn Draft.figure(self) -> Figure {
  Figure { green: @start.green, start: @start.dancers(), marks: [] }
}

pub fn Draft.dance(self) -> Dance {
  // Every call is danced, even if the side has stood like this before.
  claim result.history == @history and result.figure == @figure()

  dance.replay(@figure(), @history)
}

pub fn Draft.is_full(self) -> Bool { @history.size >= puzzle.most_calls }

pub fn Draft.puzzle(self) -> Puzzle {
  marks = @dance().dancers.map(dancer => dancer.pose)
  Puzzle { title: unicode.trim(@title), start: @start, marks }
}

// Returns why it can't be kept yet, or none if it can.
pub fn Draft.objection(self) -> Text? {
  made = @puzzle()
  if @history.is_empty() { return "Call at least one step first." }
  if made.marks == made.start.poses {
    return "Everyone stands and faces just as they started, so there’s nothing to dance."
  }

  if not puzzle.is_title(made.title) {
    return "Give it a title of 1 to {puzzle.longest_title} characters."
  }

  none
}
