import test_tabs { BrowserTab, css, wait }
import ./reading { call_out, open_muted, preview, tally }

with test_tabs

// Before any call, only Ada has anything to do.
const hop = "hops waits waits"
const left = "turns_left waits waits"
const right = "turns_right waits waits"

fn hold(tab: BrowserTab, keys: Str) {
  for key in keys.words() { tab.key_down(key) }
}

fn tab_to_hop(tab: BrowserTab) {
  tab.press_in("How to play", "tab")
  tab.press("tab")
  expect tab.is_focused("Hop")
}

test "Shift with an arrow previews its call, and makes none whichever is let go first" {
  tab = open_muted()
  tab.press("up")
  hold(tab, "shift left")
  expect preview(tab) == "turns_left hops waits"
  (first, second) = each(("shift", "left"), ("left", "shift"))
  tab.key_up(first)
  expect preview(tab) == ""
  tab.key_repeat(second)
  wait(1s)
  tab.key_up(second)
  expect tally(tab) == "1 call, par 4" and preview(tab) == ""
  tab.press("z")
  expect tally(tab) == "0 calls, par 4"
  tab.press("left")
  expect tally(tab) == "1 call, par 4"
}

test "of two arrows that are held, the later shows" {
  tab = open_muted()
  hold(tab, "shift left up")
  tab.key_repeat("left")
  expect preview(tab) == hop
  tab.key_up("shift")
  expect preview(tab) == ""
  tab.key_down("shift")
  expect preview(tab) == hop
  tab.key_up("up")
  expect preview(tab) == left and tally(tab) == "0 calls, par 4"
}

test "a key's preview ends when the window loses the focus" {
  tab = open_muted()
  hold(tab, "shift left")
  expect preview(tab) == left
  tab.hide()
  tab.show()
  expect preview(tab) == "" and tally(tab) == "0 calls, par 4"
}

test "keys that are let go in a dialog leave no preview, and call again afterward" {
  tab = open_muted()
  hold(tab, "shift left")
  tab.click(each("How to play", "Dances"))
  for key in ["left", "shift"] { tab.key_up(key) }
  tab.click("Close")
  expect preview(tab) == ""
  tab.press("left")
  expect tally(tab) == "1 call, par 4"
}

test "a button that's reached by Tab previews its call while it has the focus" {
  tab = open_muted()
  tab_to_hop(tab)
  expect preview(tab) == hop
  for expected in ["hops_in_place waits waits", left, right, ""] {
    tab.press("tab")
    expect preview(tab) == expected
  }

  expect tab.is_focused("Hint") and tally(tab) == "0 calls, par 4"
  tab.press("shift+tab")
  expect preview(tab) == right
  tab.press("enter")
  expect tally(tab) == "1 call, par 4" and preview(tab) == "turns_right turns_right waits"
}

test "a button that has the focus from a click previews nothing once the mouse has left" {
  tab = open_muted()
  tab_to_hop(tab)
  tab.click("Turn left")
  tab.hover("Dances")
  tab.press("z")
  expect tab.is_focused("Turn left") and preview(tab) == ""
}

test "the latest of the mouse and the keys shows, and the one before comes back when it ends" {
  tab = open_muted()
  tab_to_hop(tab)
  tab.hover("Turn right")
  expect preview(tab) == right
  hold(tab, "shift left")
  expect preview(tab) == left
  tab.hover("Dances")
  expect preview(tab) == left
  tab.hover("Turn right")
  tab.key_repeat("left")
  expect preview(tab) == right
  tab.hover("Dances")
  expect preview(tab) == left
  tab.key_up("left")
  expect preview(tab) == hop
}

test "no key's preview shows in a performance, or outlasts it" {
  tab = open_muted()
  call_out(tab, "HHH")
  tab_to_hop(tab)
  hold(tab, "right shift left")
  wait(3500ms)
  expect tab.is_visible("Beat 1 of 4") and preview(tab) == ""
  for key in ["right", "left", "shift"] { tab.key_up(key) }
  tab.click("Next dance")

  // The mouse would otherwise be resting where a call's button has appeared.
  tab.hover("Dances")
  expect preview(tab) == ""
}
