// Dances that come in links join the player's own, and change nothing else.
import test_tabs { BrowserTab, css, role, wait }
import ./helpers/acting {
  begin_draft, call_out, choose, copied_link, follow, keep_as, link_to, open_muted,
}
import ./helpers/reading {
  all_saved, commentary, dancers, marks, ribbon, tally, title, toasts, your_dances,
}
import ./rules/answers { hey, made, rhyz }

with test_tabs

fn check_rhyz(tab: BrowserTab) {
  expect title(tab) == "Rhyz & <Co> #1 é"
  expect tab.is_visible(role(:img, "The village green, 4 spots wide and 3 deep"))
  expect dancers(tab) == "1,3> 4,1v 1,1>" and marks(tab) == "3,3^ 4,3v 2,1^"
  expect tab.attribute(css(".obstacle"), "transform") == "translate(150 126)"
}

test "a puzzle link gives a friend the dance, and a result link the finish too" {
  maker = open_muted()
  follow(maker, link_to(rhyz))
  call_out(maker, "HLHRHL")
  (puzzle_link, result_link) = (copied_link(maker, "Copy puzzle link"), copied_link(maker))
  expect puzzle_link == link_to(rhyz)
    and result_link == "{puzzle_link}&check=6.3113803344&calls=HLHRHL"

  tab = open_muted(browser: "friend")
  follow(tab, puzzle_link)
  check_rhyz(tab)
  expect tally(tab) == "0 calls, par 5" and tab.count(css(".friend")) == 0 and toasts(tab) == ""
  call_out(tab, "HL")
  follow(tab, result_link)
  expect toasts(tab) == "You already have that dance, as “{rhyz.title}”."

  stranger = open_muted(browser: "stranger")
  follow(stranger, result_link)
  for watcher in [tab, stranger] {
    check_rhyz(watcher)
    expect watcher.is_visible("A friend danced this in 6 calls")
    watcher.click("Watch")
    wait(10s)
    expect watcher.is_visible("Beat 6 of 6") and your_dances(watcher) == ["{rhyz.title}: Par 5"]
  }

  tab.click("Back to your dance")
  expect ribbon(tab) == ["wait C", "hop", "left B", "next A"]
  expect tab.is_visible("Your friend took 6 calls.")
}

test "a link to one of the twelve opens that, with its calls" {
  tab = open_muted()
  call_out(tab, "HH")
  choose(tab, "Trunkles")
  follow(tab, link_to(made("Mine", hey, "LLLLHHHR")))
  expect toasts(tab) == "You already have that dance, as “Shepherd’s Hey”."
  expect tab.is_visible("Dance 1 of 12") and tally(tab) == "2 calls, par 4"
  expect your_dances(tab) == []
}

test "a dance that was sent has hints, a half-called dance and a best, and isn't one of the 12" {
  tab = open_muted()
  follow(tab, link_to(rhyz))
  call_out(tab, "HL")
  tab.reload()
  expect title(tab) == rhyz.title and tally(tab) == "2 calls, par 5"
  tab.click("Hint")
  expect commentary(tab) == "Try “Turn right”. It leads to a finish on call 5."
  call_out(tab, "RHL")
  choose(tab, "Trunkles")
  tab.click("Dances")
  expect tab.is_visible("0 of 12 danced") and tab.is_visible(role(:img, "Gold rosette"))
  tab.click("Watch your best {rhyz.title}")
  wait(10s)
  expect tab.is_visible("Beat 5 of 5") and dancers(tab) == marks(tab)
}

test "tabs that are sent dances at the same time keep them all, and each just once" {
  tabs = [open_muted(), open_muted(), open_muted()]
  for i, sent in [rhyz, made("Mine", hey, "HH"), rhyz] { tabs[i].visit(link_to(sent)) }
  wait(1s)
  expect tabs.map(tab => title(tab)) == [rhyz.title, "Mine", rhyz.title]
  for tab in tabs {
    expect your_dances(tab).sorted() == ["Mine: Par 2", "{rhyz.title}: Par 5"]
  }
}

test "one call is told in the singular" {
  tab = open_muted()
  follow(tab, "{link_to(made("Twins", hey, "H"))}&calls=H")
  expect tab.is_visible("A friend danced this in 1 call")
  tab.click("Try it yourself")
  expect tab.is_visible("Your friend took 1 call.")
  call_out(tab, "H")
  expect tab.is_visible("Danced in 1 call")
  expect tab.is_visible("Your 1 call is as many as your friend’s 1.")
}

data SlowDevice {}

SlowDevice is Pace {
  fn delay(self) -> Duration { 3s }
}

test "a slow par says that it's working, and can be cancelled" with Pace = SlowDevice {} {
  tab = open_muted()
  call_out(tab, "HH")
  before = all_saved(tab)
  tab.visit(link_to(rhyz))
  wait(900ms)
  expect not tab.is_visible("Working out par…")
  wait(200ms)
  expect tab.is_visible("Working out par…")
  ending = each("button", "escape", "reload", "patience")
  match ending {
    "button" => tab.click("Cancel")
    "escape" => tab.press("escape")
    "reload" => tab.reload()
    else => {}
  }

  wait(5s)
  expect not tab.is_visible("Working out par…") and toasts(tab) == ""
  if ending == "patience" {
    check_rhyz(tab)
  } else {
    expect tally(tab) == "2 calls, par 4" and all_saved(tab) == before
  }
}

test "cancelling a slow par leaves the draft, and adds nothing" with Pace = SlowDevice {} {
  tab = open_muted()
  begin_draft(tab, "HL")
  keep_as(tab, "Mine")
  wait(1s)
  tab.click("Cancel")
  wait(5s)
  expect tally(tab) == "2 calls, 9 at most" and your_dances(tab) == []
}
