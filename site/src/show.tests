// A finished dance: its result, its performance and its score.
import test_tabs { BrowserTab, becomes_true, css, role, wait }
import ./helpers/acting { call_out, choose, open_at, open_muted }
import ./helpers/comparing { check_scene, names_for }
import ./helpers/reading { dancers, line, name_tags, names, ribbon, tally }
import ./rules/model { Walker, model_of }
import ./rules/programme

with test_tabs

fn finish_first_dance() -> BrowserTab {
  tab = open_muted()
  call_out(tab, "HHHR")
  tab
}

test "a dance at par earns gold, and takes no more calls" {
  tab = finish_first_dance()
  expect tab.is_visible("Danced in 4 calls") and tab.is_visible(role(:img, "Gold rosette"))
  tab.press("up")
  expect tally(tab) == "4 calls, par 4"
}

test "a longer dance is told how far over par it is" {
  tab = open_muted()
  call_out(tab, "LRHHHR")
  expect tab.is_visible("Danced in 6 calls") and tab.is_visible(role(:img, "Silver rosette"))
  expect tab.is_visible("That’s 2 over par. Gold is for 4.")
}

test "the whole dance is then performed, a beat at a time" {
  tab = finish_first_dance()
  wait(2s)
  expect dancers(tab) == "1,4> 3,1v 2,3v" and tab.is_visible("Beat 0 of 4")
  wait(1200ms)
  for expected in ["2,4> 3,1v 2,3v", "3,4> 3,2v 2,3v", "4,4> 3,3v 2,3v", "4,4v 3,4v 2,4v"] {
    expect dancers(tab) == expected
    wait(640ms)
  }

  expect tab.is_visible("Watch") and tab.is_visible("Beat 4 of 4")
  expect tab.attribute(css(".trail[data-who=ben]"), "points")
    == "250,42 250,42 250,126 250,210 250,294"
}

test "the performance can be paused, wound back and resumed" {
  tab = finish_first_dance()
  wait(3200ms)
  tab.click("Pause")
  wait(10s)
  expect tab.is_visible("Beat 1 of 4")
  tab.type("Beat", "2")
  expect dancers(tab) == "3,4> 3,2v 2,3v" and ribbon(tab) == ["wait C", "hop", "hop B", "next A"]
  tab.click("Watch")
  wait(100ms)
  expect tab.is_visible("Beat 3 of 4")
  tab.type("Beat", "1")
  wait(10s)
  expect tab.is_visible("Beat 1 of 4")
}

test "undoing at any point in the performance goes back to calling" {
  tab = finish_first_dance()
  tab.hover("Dances")
  wait(each(100ms, 2s, 4s, 10s))
  tab.press("z")
  wait(10s)
  expect dancers(tab) == "4,4> 3,3v 2,3v" and tab.is_visible("Hop")
  expect tab.count(css(".trail")) == 0 and tab.count(css(".preview")) == 0
}

test "moving on stops the performance, and the best can be watched later" {
  tab = open_muted()
  call_out(tab, "HHHR")
  wait(4s)
  tab.click("Next dance")
  wait(10s)
  expect dancers(tab) == "4,3^ 5,1< 2,1v"
  choose(tab, "Watch your best Shepherd’s Hey")
  wait(1500ms)
  expect dancers(tab) == "2,4> 3,1v 2,3v" and tab.is_visible("Beat 1 of 4")
}

fn finish(title: Str, letters: Str) -> BrowserTab {
  tab = open_at(title)
  call_out(tab, letters)
  tab
}

test "the score shows the calls that a clash skips" {
  tab = finish("Lads a-Bunchum", "HHRHR")
  expect line(tab, "ada") == "hop hop right hop* right"
  expect line(tab, "ben") == "- hop hop right hop"
  expect line(tab, "col") == "- - - hop* right"
  tab.type("Beat", "3")
  expect tab.count(css("[data-beat='3'] .playhead")) == 1 and tab.count(css(".playhead")) == 1
}

test "the score shows the hop that a bump repeats" {
  tab = finish("Young Collins", "HHRHL")
  expect line(tab, "ada") == "hop hop right hop left"
  expect line(tab, "ben") == "- hop hop right hop"
  expect line(tab, "col") == "- - - hop! hop"
}

fn scored(walker: Walker) -> Text {
  note = if walker.did == "-" { "-" } else { names_for(walker.did).0 }
  note + (if walker.has_bumped { "!" } else { "" }) + (if walker.has_clashed { "*" } else { "" })
}

test "each beat of a performance, and its score, are those that were danced" {
  set_time_limit(120s)
  (index, letters) = each((0, "LLBLLLLRLRRHHR"), (7, "HHLHHL"), (11, "HLRHLLLHR"))
  piece = programme.pieces[index]
  tab = open_at(piece.title)
  call_out(tab, letters)
  beats = List.filled_by(letters.size + 1, beat => model_of(piece.figure, letters[..beat]))
  for beat, plain in beats {
    tab.type("Beat", "{beat}")
    check_scene(tab, plain)
  }

  for i, name in names[..piece.figure.start.size] {
    expect line(tab, name) == beats[1..].map(plain => scored(plain.side[i])).join(" ")
  }
}

// Old Col hops back into Ada six times, and then takes up the calls where he left off.
test "a dancer who is nine behind does the calls that lag points to, and can finish" {
  tab = finish("Shepherd’s Hey", "LLBLLLLRLRRHHR")
  expect tab.is_visible("Danced in 14 calls") and tab.is_visible(role(:img, "Bronze rosette"))
  expect line(tab, "col") == "- - - left left back! back! back! back! back! back! back left left"
  for (beat, tag) in [(5, "C −3"), (6, "C −4"), (11, "C −9"), (14, "C −9")] {
    tab.type("Beat", "{beat}")
    expect name_tags(tab)[2] == tag
  }
}

test "a second click on the last call doesn't land on Next dance" {
  tab = finish_first_dance()
  expect tab.is_disabled("Next dance") and tab.is_disabled("Start again")
  wait(700ms)
  tab.click("Start again")
  wait(10s)
  expect tally(tab) == "0 calls, par 4" and dancers(tab) == "1,4> 3,1v 2,3v"
}

const twenty_calls = "L".repeat(16) + "HHHR"

fn is_in_view(tab: BrowserTab, beat: Int) -> Bool {
  (column, frame) = (tab.bounding_box(css("[data-beat='{beat}']")), tab.bounding_box(css(".beats")))
  frame.x <= column.x and column.x + column.width <= frame.x + frame.width
}

// Each initial has to be inside the score, clear of the columns, and level with its dancer's row.
fn check_initials(tab: BrowserTab) {
  expect tab.texts(css(".score .initial")) == ["A", "B", "C"]
  (score, frame) = (tab.bounding_box(css(".score")), tab.bounding_box(css(".beats")))
  notes = tab.bounding_boxes(css("[data-beat='4'] [data-who]"))
  for row, initial in tab.bounding_boxes(css(".score .initial")) {
    expect score.x <= initial.x and initial.x + initial.width <= frame.x
    expect notes[row].y < initial.y + initial.height / 2.0 < notes[row].y + notes[row].height
  }
}

test "the score follows the performance and the slider, and moves neither the page nor the focus" {
  set_time_limit(120s)
  tab = open_muted()
  tab.resize(each(320, 390, 1280), 700)
  call_out(tab, twenty_calls)
  tab.focus("Dances")
  top = tab.bounding_box(css(".masthead")).y
  expect is_in_view(tab, 20) and not is_in_view(tab, 1)
  for beat in 1..=18 {
    expect becomes_true(5s, () => tab.is_visible("Beat {beat} of 20"))
    expect is_in_view(tab, beat)
  }

  check_initials(tab)
  expect tab.bounding_box(css(".masthead")).y == top and tab.is_focused("Dances")
  for beat in [1, 20, 7, 13] {
    tab.type("Beat", "{beat}")
    expect is_in_view(tab, beat) and tab.is_focused("Beat")
  }
}

test "a paused score stays where the player scrolls it, until the beat changes" {
  set_time_limit(120s)
  tab = open_muted()
  call_out(tab, twenty_calls)
  expect becomes_true(10s, () => tab.is_visible("Beat 2 of 20"))
  tab.click("Pause")
  tab.scroll_by(css(".beats"), 1000.0, 0.0)
  wait(5s)
  expect is_in_view(tab, 20) and not is_in_view(tab, 2)
  check_initials(tab)
  tab.click("Watch")
  expect becomes_true(1s, () => tab.is_visible("Beat 3 of 20")) and is_in_view(tab, 3)
}

test "a friend's score is followed too, and goes no further than has been watched" {
  set_time_limit(120s)
  tab = open_muted("/?dance=shepherds-hey&calls={twenty_calls}")
  tab.type("Beat", "17")
  expect is_in_view(tab, 17) and tab.count(css("[data-beat]")) == 17
  tab.click("Watch")
  expect becomes_true(1s, () => tab.is_visible("Beat 18 of 20"))
  expect is_in_view(tab, 18) and tab.count(css("[data-beat]")) == 18
  check_initials(tab)
}
