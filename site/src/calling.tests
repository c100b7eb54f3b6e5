// Making calls, and what the page shows of each beat.
import test_tabs { css }
import ./helpers/acting { call_out, open_at, open_muted }
import ./helpers/comparing { check_calling, drawn }
import ./helpers/reading {
  commentary, dancers, marks, name_tags, ribbon, roster, tally, thought, thoughts,
}
import ./rules/answers { shortest }
import ./rules/model { model_of, place_of }
import ./rules/programme

with test_tabs

test "each dancer gets to a call in their own time" {
  tab = open_muted()
  call_out(tab, "H")
  expect dancers(tab) == "2,4> 3,1v 2,3v"
  call_out(tab, "R")
  expect dancers(tab) == "2,4v 3,2v 2,3v"
  call_out(tab, "L")
  expect dancers(tab) == "2,4> 3,2< 2,3v"
  call_out(tab, "B")
  expect dancers(tab) == "1,4> 3,2v 2,4v"
  expect tally(tab) == "4 calls, par 4"
}

test "after a clash with Ada, Old Col obeys at once" {
  tab = open_muted()
  call_out(tab, "HLR")
  expect dancers(tab) == "2,4> 3,2> 2,3<"
}

test "the ribbon, the roster and the bubbles agree on what each dancer does next" {
  tab = open_muted()
  expect ribbon(tab) == ["wait C", "wait", "wait B", "next A"]
  expect roster(tab) == ["in time: Your next call", "1 behind: Waits", "3 behind: Waits"]
  expect ["ada", "ben", "col"].map(name => thought(tab, name)) == ["none", "wait", "wait"]
  call_out(tab, "RLHB")
  expect ribbon(tab) == ["right", "left C", "hop", "back B", "next A"]
  expect tab.texts(css(".ribbon .tile small")) == ["4", "3", "2", "1"]
  expect roster(tab) == ["in time: Your next call", "1 behind: Hop back", "3 behind: Turn left"]
  expect ["ada", "ben", "col"].map(name => thought(tab, name)) == ["none", "back", "left"]
  expect tab.texts(css(".ribbon li > small")) == ["in time", "1 behind", "", "3 behind", ""]
  expect tab.texts(css(".name-tag")) == ["B −1", "C −3", "A"]
}

test "a clash is pointed out once for the pair" {
  tab = open_muted()
  call_out(tab, "HL")
  expect commentary(tab) == "Ada and Old Col clash sticks, and are in time."
  expect tab.texts(css(".burst")) == ["Clack!"]
}

test "a bump is pointed out, and moves the dancer down the ribbon" {
  tab = open_muted()
  call_out(tab, "LHRH")
  expect commentary(tab) == "Ada bumps, and loses a count."
  expect tab.texts(css(".burst")) == ["Oof!"]
  expect dancers(tab) == "1,3> 4,1v 2,3>"
  expect ribbon(tab) == ["left", "hop C", "right", "hop AB", "next"]
}

// From the fourth beat, Ada's hop back and Old Col's hop are both for the other's spot.
test "a long lag is shown in full, and points to the same call wherever it's shown" {
  tab = open_muted()
  call_out(tab, "HRBLRLRLRL")
  expect dancers(tab) == "2,4v 4,2< 2,3v"
  expect name_tags(tab) == ["A −8", "B −1", "C −10"]
  expect roster(tab) == ["8 behind: Hop back", "1 behind: Turn left", "10 behind: Hop"]
  expect thoughts(tab) == ["back", "left", "hop"]
  expect ribbon(tab) == [
    "hop C", "right", "back A", "left", "right", "left", "right", "left", "right", "left B", "next",
  ]
  expect tab.texts(css(".ribbon li[data-lag='8'] small")) == ["3", "8 behind"]
  expect tab.texts(css(".ribbon li[data-lag='10'] small")) == ["1", "10 behind"]
}

test "a lag has no limit" {
  set_time_limit(120s)
  tab = open_muted()
  call_out(tab, "HRB" + "LR".repeat(60))
  expect name_tags(tab) == ["A −121", "B −1", "C −123"]
  expect roster(tab) == ["121 behind: Hop back", "1 behind: Turn right", "123 behind: Hop"]
  expect thoughts(tab) == ["back", "right", "hop"]
  columns = ribbon(tab)
  expect columns.size == 124 and columns[..4] == ["hop C", "right", "back A", "left"]
}

test "a dancer is drawn facing their way, and is animated along the way that they came" {
  tab = open_muted()
  call_out(tab, "H")
  expect tab.attribute(css("[data-who=ada] [data-facing]"), "data-facing") == "east"
  expect tab.attribute(css("[data-who=ben] [data-facing]"), "data-facing") == "south"
  style = tab.attribute(css(".performer.hops[data-who=ada]"), "style") else ""
  expect style.contains("--dx: 100px") and style.contains("--dy: 0px")
}

test "each piece is shown as the model dances it, from the first call to the formation" {
  index = each(0..shortest.size)
  piece = programme.pieces[index]
  tab = open_at(piece.title)
  expect marks(tab) == piece.figure.marks.map(mark => drawn(place_of(mark))).join(" ")
  var plain = model_of(piece.figure, "")
  check_calling(tab, plain)
  for letter in shortest[index].chars {
    call_out(tab, "{letter}")
    plain = plain.after("{letter}")
    check_calling(tab, plain)
  }
}
