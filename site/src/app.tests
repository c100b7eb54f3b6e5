// The page as a whole. Each feature has its tests in a file of its own.
import test_tabs { css }
import ./helpers/acting { call_out, choose, open_muted }
import ./helpers/reading { dancers, marks, tally }

with test_tabs

test "the first dance is drawn with its marks" {
  tab = open_muted()
  expect tab.is_visible("Shepherd’s Hey") and tab.is_visible("Dance 1 of 12")
  expect dancers(tab) == "1,4> 3,1v 2,3v"
  expect marks(tab) == "4,4v 3,4v 2,4v"
  expect tally(tab) == "0 calls, par 4"
}

test "the rules can be read in the middle of a dance" {
  tab = open_muted()
  call_out(tab, "H")
  tab.click("How to play")
  expect tab.is_visible("A bump costs a count")
  tab.press("r")
  tab.press("escape")
  expect not tab.is_visible("A bump costs a count") and tally(tab) == "1 call, par 4"
  tab.press("up")
  expect tally(tab) == "2 calls, par 4"
}

test "the page survives being used at random" {
  set_time_limit(120s)
  tab = open_muted()
  tab.run_random_steps(120)
}

test "a long muddle with a full side still fits a phone" {
  tab = open_muted()
  tab.resize(360, 700)
  choose(tab, "Bonny Green Garters")
  call_out(tab, "HHLHHRHHBLHH")
  expect not tab.overflows_horizontally(css("html"))
}
