import ./answers { called }
import ./dance
import ./figure

fn told(drawing: Str, letters: Str) -> Text {
  of(dance.replay(figure.from_drawing(drawing), called(letters)))
}

test "a quiet beat is told dancer by dancer" {
  drawing = """
    A> .. .. | .. .. A^
    B< .. .. | .. .. B^
    C> .. .. | .. .. C^
    """
  expect told(drawing, "H") == "Ben and Old Col wait. Ada hops."
  expect told(drawing, "HB") == "Old Col waits. Ada hops back. Ben hops on the spot."
  expect told(drawing, "HBLR") == "Old Col hops. Ben turns left. Ada turns right."
}

test "a bump, a clash and a stuck pair are news" {
  expect told("A> B> .. | .. A^ B^", "H") == "Ada bumps, and loses a count."
  expect told("A> .. B< | .. A^ B^", "H") == "Ada and Ben clash sticks, and are in time."
  expect told("A> .. B< | .. A^ B^", "HH") == "Ada and Ben clash sticks, and are in time."
  expect told("A> .. .. B< | .. .. A^ B^", "HH") == "Ada and Ben {stuck}."
  expect told("A> B> .. | .. A^ B^", "BH") == "Ada and Ben {stuck}."
}
