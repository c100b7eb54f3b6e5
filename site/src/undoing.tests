// Undo, Redo and starting again. changing.tests undoes changed calls.
import test_tabs { css }
import ./helpers/acting { begin_draft, call_out, choose, open_muted }
import ./helpers/reading { dancers, letters_called, ribbon, tally }

with test_tabs

test "Undo takes back a call, and the lag that it cost" {
  tab = open_muted()
  expect tab.is_disabled("Undo") and tab.is_disabled("Start again")
  call_out(tab, "LHRH")
  tab.click("Undo")
  expect ribbon(tab) == ["left C", "hop", "right B", "next A"]
  expect tally(tab) == "3 calls, par 4" and tab.count(css(".burst")) == 0
}

test "starting again by mistake can be undone" {
  tab = open_muted()
  call_out(tab, "HH")
  tab.click("Start again")
  tab.press("r")
  expect dancers(tab) == "1,4> 3,1v 2,3v"
  tab.click("Undo")
  expect dancers(tab) == "3,4> 3,2v 2,3v"
}

test "a dance and a draft each keep their own undo and redo" {
  tab = open_muted()
  call_out(tab, "HLH")
  tab.press("z")
  begin_draft(tab, "RRB")
  tab.press("z")
  choose(tab, "Shepherd’s Hey")
  tab.press("y")
  expect letters_called(tab) == "HLH"
  choose(tab, "Back to your draft")
  tab.press("y")
  expect letters_called(tab) == "RRB"
  tab.click("Start again")
  expect tally(tab) == "0 calls, 9 at most"
  tab.press("z")
  expect letters_called(tab) == "RRB"
  choose(tab, "Shepherd’s Hey")
  tab.press("z")
  expect letters_called(tab) == "HL"
}
