// What a hint says, and that the player can always do it.
import random
import test_tabs { BrowserTab, css }
import ./helpers/acting { call_out, change, open_muted, press_all }
import ./helpers/reading { commentary, tally }

with test_tabs

test "a hint makes no call, and lasts until the dance changes" {
  tab = open_muted()
  tab.click("Hint")
  expect commentary(tab) == "Try “Hop”. It leads to a finish on call 4."
  expect tally(tab) == "0 calls, par 4"
  call_out(tab, "H")
  expect commentary(tab) == "Ben and Old Col wait. Ada hops."
  call_out(tab, "HHH")
  tab.press("h")
  expect commentary(tab) == "Undo 1 call to get back on course for par."
  tab.click("Undo")
  expect commentary(tab) == "Old Col waits. Ada and Ben hop."
}

test "a hint outlasts an offer, but not a change" {
  tab = open_muted()
  call_out(tab, "HH")
  tab.click("Hint")
  change(tab, 1, "Hop")
  expect commentary(tab) == "Try “Hop”. It leads to a finish on call 4."
  change(tab, 1, "Turn left")
  expect tab.count(css(".hint")) == 0
}

test "a hint counts a change as one step to undo" {
  tab = open_muted()
  call_out(tab, "HLHH")
  change(tab, 2, "Hop")
  tab.click("Hint")
  expect commentary(tab) == "Undo 4 steps to get back on course for par."
  for _ in 0..4 { tab.click("Undo") }
  tab.click("Hint")
  expect commentary(tab) == "Try “Hop”. It leads to a finish on call 4."
}

// Returns a tab that has come back to these calls, which is far quicker than making them all.
fn resumed(letters: Str) -> BrowserTab {
  tab = open_muted()
  tab.store(
    :session,
    "dancers-a-beat-behind.attempts",
    `{"letters":{"shepherds-hey":"` + letters + `"}}`,
  )
  tab.reload()
  tab
}

test "a hint says to start again when Undo can't go back far enough" {
  set_time_limit(120s)
  tab = resumed("L".repeat(1003))
  call_out(tab, "LL")
  tab.click("Hint")
  expect tally(tab) == "1,005 calls, par 4"
  expect commentary(tab) == "Start again to get back on course for par."
  tab.click("Start again")
  call_out(tab, "L")
  tab.click("Hint")
  expect commentary(tab) == "Undo 1 call to get back on course for par."
}

test "a hint goes by the undos that are left, and not by the number of calls" {
  set_time_limit(120s)

  // With only left turns, the side would have come full circle and be four calls from a finish.
  thousand = "R" + "L".repeat(999)
  (letters, keys, advice) = each(
    (thousand, "", "Undo 1,000 calls"),
    (thousand, "left z", "Start again"),
    (thousand, "r z", "Start again"),
    ("HH" + thousand, "z y", "Undo 1,000 calls"),
    (thousand + "LLL", "z z z", "Start again"),
  )
  tab = resumed(letters)
  press_all(tab, "{keys} h")
  expect commentary(tab) == "{advice} to get back on course for par."
}

fn calls_made(tab: BrowserTab) -> Int {
  tally(tab).cut(' ').0.replace(",", "").to_int() else panic("the tally has no count")
}

// Does what the hint says with the page's own controls, and checks that they did all of it.
fn obey_hint(tab: BrowserTab) {
  tab.press("h")
  (hint, before) = (commentary(tab), calls_made(tab))
  match hint.words().list() {
    ["Undo", written, ..] => {
      count = written.replace(",", "").to_int() else panic("the hint has no count")
      for _ in 0..count { tab.press("z") }
      if hint.contains("call") { expect calls_made(tab) == before - count }
      tab.press("h")
      expect commentary(tab).ends_with("It leads to a finish on call 4.")
    }
    ["Start", "again", ..] => {
      tab.click("Start again")
      expect calls_made(tab) == 0
    }
    else => {
      tab.click((hint.cut_text("“").1 else "").cut_text("”").0)
      expect calls_made(tab) == before + 1
    }
  }
}

// A thousand undos take minutes here, so rules/hint.tests tries the edge with a smaller limit.
test "every hint can be obeyed and leads to a finish, in a short muddle or one past Undo's limit" {
  set_time_limit(240s)
  seed = each(0..6)
  var rng = random.new(seed)
  length = rng.below(12) + (if seed < 4 { 0 } else { 1001 })
  tab = resumed("HH"[..rng.below(3)] + "L".repeat(length))
  for _ in 0..6 {
    press_all(tab, ["left", "z", "z z", "y", "r z"][rng.below(5)])
  }

  for _ in 0..5 {
    if tab.is_visible("Hint") { obey_hint(tab) }
  }

  expect tab.is_visible("Danced in {calls_made(tab)} calls")
}

test "every hint can be obeyed and leads to a finish, after calls have been changed" {
  set_time_limit(120s)
  var rng = random.new(each(0..6))
  tab = resumed("HLLL")
  for _ in 0..4 {
    change(tab, 1 + rng.below(3), ["Hop", "Hop back", "Turn left"][rng.below(3)])
    press_all(tab, ["left", "left z", "z y", "r z"][rng.below(4)])
  }

  for _ in 0..5 {
    if tab.is_visible("Hint") { obey_hint(tab) }
  }

  expect tab.is_visible("Danced in {calls_made(tab)} calls")
}
