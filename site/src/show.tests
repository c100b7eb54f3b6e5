import test_tabs { BrowserTab, css, role, wait }
import ./reading { call_out, dancers, line, name_tags, ribbon, tally, open_muted }

with test_tabs

fn finish_first_dance() -> BrowserTab {
  tab = open_muted()
  call_out(tab, "HHHR")
  tab
}

test "a dance at par earns gold, and takes no more calls" {
  tab = finish_first_dance()
  expect tab.is_visible("Danced in 4 calls") and tab.is_visible(role(:img, "Gold rosette"))
  tab.press("up")
  expect tally(tab) == "4 calls, par 4"
}

test "a longer dance is told how far over par it is" {
  tab = open_muted()
  call_out(tab, "LRHHHR")
  expect tab.is_visible("Danced in 6 calls") and tab.is_visible(role(:img, "Silver rosette"))
  expect tab.is_visible("That’s 2 over par. Gold is for 4.")
}

test "the whole dance is then performed, a beat at a time" {
  tab = finish_first_dance()
  wait(2s)
  expect dancers(tab) == "0,3> 2,0v 1,2v" and tab.is_visible("Beat 0 of 4")
  wait(1200ms)
  for expected in ["1,3> 2,0v 1,2v", "2,3> 2,1v 1,2v", "3,3> 2,2v 1,2v", "3,3v 2,3v 1,3v"] {
    expect dancers(tab) == expected
    wait(640ms)
  }

  expect tab.is_visible("Watch") and tab.is_visible("Beat 4 of 4")
  expect tab.attribute(css(".trail[data-who=ben]"), "points")
    == "250,42 250,42 250,126 250,210 250,294"
}

test "the performance can be paused, wound back and resumed" {
  tab = finish_first_dance()
  wait(3200ms)
  tab.click("Pause")
  wait(10s)
  expect tab.is_visible("Beat 1 of 4")
  tab.type("Beat", "2")
  expect dancers(tab) == "2,3> 2,1v 1,2v" and ribbon(tab) == ["wait C", "hop", "hop B", "next A"]
  tab.click("Watch")
  wait(100ms)
  expect tab.is_visible("Beat 3 of 4")
  tab.type("Beat", "1")
  wait(10s)
  expect tab.is_visible("Beat 1 of 4")
}

test "undoing at any point in the performance goes back to calling" {
  tab = finish_first_dance()
  tab.hover("Dances")
  wait(each(100ms, 2s, 4s, 10s))
  tab.press("z")
  wait(10s)
  expect dancers(tab) == "3,3> 2,2v 1,2v" and tab.is_visible("Hop")
  expect tab.count(css(".trail")) == 0 and tab.count(css(".preview")) == 0
}

fn finish(title: Str, letters: Str) -> BrowserTab {
  tab = open_muted()
  tab.click("Dances")
  tab.click(title)
  call_out(tab, letters)
  tab
}

test "the score shows the calls that a clash skips" {
  tab = finish("Lads a-Bunchum", "HHRHR")
  expect line(tab, "ada") == "hop hop right hop* right"
  expect line(tab, "ben") == "- hop hop right hop"
  expect line(tab, "col") == "- - - hop* right"
  tab.type("Beat", "3")
  expect tab.count(css("[data-beat='3'] .playhead")) == 1 and tab.count(css(".playhead")) == 1
}

test "the score shows the hop that a bump repeats" {
  tab = finish("Young Collins", "HHRHL")
  expect line(tab, "ada") == "hop hop right hop left"
  expect line(tab, "ben") == "- hop hop right hop"
  expect line(tab, "col") == "- - - hop! hop"
}

// Old Col hops back into Ada six times, and then takes up the calls where he left off.
test "a dancer who is nine behind does the calls that lag points to, and can finish" {
  tab = finish("Shepherd’s Hey", "LLBLLLLRLRRHHR")
  expect tab.is_visible("Danced in 14 calls") and tab.is_visible(role(:img, "Bronze rosette"))
  expect line(tab, "col") == "- - - left left back! back! back! back! back! back! back left left"
  for (beat, tag) in [(5, "C −3"), (6, "C −4"), (11, "C −9"), (14, "C −9")] {
    tab.type("Beat", "{beat}")
    expect name_tags(tab)[2] == tag
  }
}

test "a second click on the last call doesn't land on Next dance" {
  tab = finish_first_dance()
  expect tab.is_disabled("Next dance") and tab.is_disabled("Start again")
  wait(700ms)
  tab.click("Start again")
  wait(10s)
  expect tally(tab) == "0 calls, par 4" and dancers(tab) == "0,3> 2,0v 1,2v"
}
