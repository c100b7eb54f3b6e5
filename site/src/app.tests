import test_tabs { open_tab }
import ./reading { call_out, dancers, marks, tally }

with test_tabs

test "the first dance is drawn with its marks" {
  tab = open_tab("/")
  expect tab.is_visible("Shepherd’s Hey") and tab.is_visible("Dance 1 of 12")
  expect dancers(tab) == "0,3> 2,0v 1,2v"
  expect marks(tab) == "3,3v 2,3v 1,3v"
  expect tally(tab) == "0 calls, par 4"
}

test "each dancer gets to a call in their own time" {
  tab = open_tab("/")
  call_out(tab, "H")
  expect dancers(tab) == "1,3> 2,0v 1,2v"
  call_out(tab, "R")
  expect dancers(tab) == "1,3v 2,1v 1,2v"
  call_out(tab, "L")
  expect dancers(tab) == "1,3> 2,1< 1,2v"
  call_out(tab, "B")
  expect dancers(tab) == "0,3> 2,1v 1,3v"
  expect tally(tab) == "4 calls, par 4"
}

test "after a clash with Ada, Old Col obeys at once" {
  tab = open_tab("/")
  call_out(tab, "HLR")
  expect dancers(tab) == "1,3> 2,1> 1,2<"
}
