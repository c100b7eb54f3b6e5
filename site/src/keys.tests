// The keys that call, undo and redo. Those that preview are in looking.tests.
import test_tabs { BrowserTab, css, wait }
import ./helpers/acting { call_out, open_muted, press_all }
import ./helpers/reading { ribbon, tally }

with test_tabs

test "the keyboard calls, undoes and redoes" {
  tab = open_muted()
  press_all(tab, "right left up down")
  expect ribbon(tab) == ["right", "left C", "hop", "back B", "next A"]
  press_all(tab, "z z y")
  expect ribbon(tab) == ["right C", "left", "hop B", "next A"]
}

test "the usual undo keys work, and a key that's held down makes one call" {
  tab = open_muted()
  tab.key_down("up")
  for _ in 0..3 { tab.key_repeat("up") }
  tab.key_up("up")
  expect tally(tab) == "1 call, par 4"
  tab.press("ctrl+z")
  expect tally(tab) == "0 calls, par 4"
  tab.press("ctrl+shift+z")
  expect tally(tab) == "1 call, par 4"
}

// Returns how far across the focused element's contents are, once any scrolling has come to rest.
fn scrolled_to(tab: BrowserTab) -> F64 {
  wait(500ms)
  tab.bounding_box(css(":focus > :first-child")).x
}

test "the arrow keys scroll whatever has the focus and is too wide, and leave the dance alone" {
  set_time_limit(120s)
  (letters, wide_count) = each(("LRLRLLBLLLLRLRRHH", 1), ("LRLRLLBLLLLRLRRHHR", 2))
  tab = open_muted()
  tab.resize(each(360, 1280), 800)
  call_out(tab, letters)

  // A performance that's still going would move the ribbon by itself.
  wait(20s)
  before = tally(tab)
  var found = Set<Text>()
  tab.focus("Dances")
  for _ in 0..12 {
    tab.press("tab")
    if tab.count(css(":focus")) == 0 or not tab.overflows_horizontally(css(":focus")) { continue }
    found.add(tab.name_of(css(":focus")))
    var places = Set<Int>()
    for key in ["left", "right", "left"] {
      tab.press(key)
      places.add(scrolled_to(tab).to_int_clamped(-9999, 9999))
      expect tally(tab) == before
    }

    expect places.size > 1
  }

  expect found.size == wide_count
}
