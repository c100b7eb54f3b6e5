// Removing a dance forgets all about it, and nothing about any other.
import test_tabs { BrowserTab, css, wait }
import ./helpers/acting {
  answer, begin_draft, call_out, choose, follow, keep_as, link_to, open_muted, remove_dance,
}
import ./helpers/reading { letters_called, tally, title, your_dances }
import ./rules/answers { hey, made }

with test_tabs

// Leaves the dance open with a best, a friend's dance and a half-called one.
fn settle_in(tab: BrowserTab, name: Str, letters: Str) {
  follow(tab, "{link_to(made(name, hey, letters))}&calls={letters}")
  tab.click("Try it yourself")
  call_out(tab, letters)
  tab.press("r")
  call_out(tab, "R")
}

test "Remove asks first, and then forgets just that dance" {
  tab = open_muted()
  call_out(tab, "HH")
  settle_in(tab, "Two", "LL")
  settle_in(tab, "One", "HH")
  remove_dance(tab, "One", reply: "Cancel")
  expect your_dances(tab) == ["Two: Par 2 · best 2", "One: Par 2 · best 2"]
  expect title(tab) == "One" and tally(tab) == "1 call, par 2"

  remove_dance(tab, "One")
  expect title(tab) == "Shepherd’s Hey" and tally(tab) == "2 calls, par 4"
  expect your_dances(tab) == ["Two: Par 2 · best 2"]
  for text in [
    tab.stored(:local, "dancers-a-beat-behind"),
    tab.stored(:session, "dancers-a-beat-behind.friends"),
  ] {
    expect text is some(saved) and saved.contains(`"LL"`) and not saved.contains(`"HH"`)
  }

  follow(tab, link_to(made("One", hey, "HH")))
  expect tally(tab) == "0 calls, par 2" and tab.count(css(".friend")) == 0
  expect your_dances(tab) == ["Two: Par 2 · best 2", "One: Par 2"]
  choose(tab, "Two")
  expect tally(tab) == "1 call, par 2" and tab.is_visible("Your friend took 2 calls.")
}

test "removing a dance that isn't open leaves the open one, with its redo" {
  tab = open_muted()
  settle_in(tab, "One", "HH")
  settle_in(tab, "Two", "LL")
  tab.press("z")
  remove_dance(tab, "One")
  tab.press("y")
  expect title(tab) == "Two" and tally(tab) == "1 call, par 2"
}

test "removing the dance that a draft began from leaves the draft open, with its undo" {
  tab = open_muted()
  begin_draft(tab, "HH")
  keep_as(tab, "Mine")
  begin_draft(tab, "LH")
  remove_dance(tab, "Mine")
  expect title(tab) == "Call the steps" and letters_called(tab) == "LH"
  tab.press("z")
  expect letters_called(tab) == "L"
  tab.click("Give up")
  answer(tab, "Give up")
  expect title(tab) == "Shepherd’s Hey"
}

test "a dance that another tab removes closes here too, and comes back with nothing" {
  (tab, other) = (open_muted(), open_muted())
  for name in ["One", "Again"] {
    settle_in(tab, name, "HH")
    remove_dance(other, name)
    wait(100ms)
    expect title(tab) == "Shepherd’s Hey" and your_dances(tab) == []
  }

  follow(tab, link_to(made("One", hey, "HH")))
  expect tally(tab) == "0 calls, par 2" and tab.count(css(".friend")) == 0
  expect your_dances(other) == ["One: Par 2"]
}
