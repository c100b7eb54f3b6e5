// Undo, Redo and starting again. changing.tests undoes changed calls.
import random
import test_tabs { css }
import ./helpers/acting { begin_draft, call_out, choose, open_at, open_muted }
import ./helpers/comparing { check_calling }
import ./helpers/reading { dancers, letters_called, ribbon, tally }
import ./rules/model { Model, model_of }
import ./rules/programme { Piece }

with test_tabs

test "Undo takes back a call, and the lag that it cost" {
  tab = open_muted()
  expect tab.is_disabled("Undo") and tab.is_disabled("Start again")
  call_out(tab, "LHRH")
  tab.click("Undo")
  expect ribbon(tab) == ["left C", "hop", "right B", "next A"]
  expect tally(tab) == "3 calls, par 4" and tab.count(css(".burst")) == 0
}

test "starting again by mistake can be undone" {
  tab = open_muted()
  call_out(tab, "HH")
  tab.click("Start again")
  tab.press("r")
  expect dancers(tab) == "1,4> 3,1v 2,3v"
  tab.click("Undo")
  expect dancers(tab) == "3,4> 3,2v 2,3v"
}

test "a dance and a draft each keep their own undo and redo" {
  tab = open_muted()
  call_out(tab, "HLH")
  tab.press("z")
  begin_draft(tab, "RRB")
  tab.press("z")
  choose(tab, "Shepherd’s Hey")
  tab.press("y")
  expect letters_called(tab) == "HLH"
  choose(tab, "Back to your draft")
  tab.press("y")
  expect letters_called(tab) == "RRB"
  tab.click("Start again")
  expect tally(tab) == "0 calls, 9 at most"
  tab.press("z")
  expect letters_called(tab) == "RRB"
  choose(tab, "Shepherd’s Hey")
  tab.press("z")
  expect letters_called(tab) == "HL"
}

const arrows: List<(Text, Text)> = [("up", "H"), ("down", "B"), ("left", "L"), ("right", "R")]

// Presses keys at random, and returns the longest lag that was shown. Most of the keys are calls,
// since it takes a long dance for lags to build up.
fn play_at_random(piece: Piece, seed: Int) -> Int {
  tab = open_at(piece.title)
  start = model_of(piece.figure, "")
  var rng = random.new(seed), longest_lag = 0
  var plain = copy start, past = List<Model>(), future = List<Model>()
  for _ in 0..30 {
    match rng.below(30) {
      0..=2 => {
        tab.press("z")
        if past.pop() is some(earlier) { future.push(replace(edit plain, earlier)) }
      }
      3..=5 => {
        tab.press("y")
        if future.pop() is some(later) { past.push(replace(edit plain, later)) }
      }
      roll => {
        (key, letter) = arrows[roll % 4]
        tab.press(if roll == 6 { "r" } else { key })
        next = if roll == 6 { start } else { plain.after(letter) }
        if next != plain {
          past.push(replace(edit plain, next))
          future.clear()
        }
      }
    }

    check_calling(tab, plain)
    for walker in plain.side { longest_lag = max(longest_lag, walker.lag) }
  }

  longest_lag
}

test "the page agrees with the model through calls, undo, redo and starting again" {
  set_time_limit(120s)
  index = each(0..programme.pieces.size)
  longest_lag = play_at_random(programme.pieces[index], index)

  // The seeds are fixed, and this says that the last three still reach what the test is for.
  expect index < 9 or longest_lag > 5
}
