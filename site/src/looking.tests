// Previewing a call, by the mouse, a finger and the keyboard.
import random
import test_tabs { BrowserTab, css, wait }
import ./helpers/acting { call_out, open_at, open_muted, open_on_phone, press_all }
import ./helpers/comparing { degrees, names_for }
import ./helpers/reading { all_saved, arrow, preview, roster, tally }
import ./rules/calls { Call }
import ./rules/cast
import ./rules/model { Walker, model_of }
import ./rules/programme

with test_tabs

// Before any call, only Ada has anything to do.
const hop = "hops waits waits"
const left = "turns_left waits waits"
const right = "turns_right waits waits"

fn hold(tab: BrowserTab, keys: Str) {
  for key in keys.words() { tab.key_down(key) }
}

fn tab_to_hop(tab: BrowserTab) {
  tab.press_in("How to play", "tab")

  // The ribbon's latest call is a stop too, if it has one.
  if tab.count(css(".ribbon .called")) > 0 { tab.press("tab") }
  tab.press("tab")
  expect tab.is_focused("Hop")
}

test "resting on a call previews it for everyone, and makes no call" {
  tab = open_muted()
  call_out(tab, "LHR")
  tab.hover("Hop")
  expect ["bumps", "turns_right", "turns_left"].all(
    kind => tab.count(css(".preview[data-motion={kind}]")) == 1
  )
  expect tab.attribute(css(".preview[data-motion=bumps]"), "transform")
    == "translate(50 210) scale(1 0.8) rotate(90)"
  expect tally(tab) == "3 calls, par 4"
  tab.hover("Undo")
  expect tab.count(css(".preview")) == 0
}

test "a hop back against the edge is previewed behind the dancer" {
  tab = open_muted()
  tab.hover("Hop back")
  expect tab.attribute(css(".preview[data-motion=hops_in_place]"), "transform")
    == "translate(50 294) scale(1 0.8) rotate(270)"
}

fn motion_of(from: Walker, to: Walker) -> Str {
  match to.did {
    "-" => "waits"
    "L" => "turns_left"
    "R" => "turns_right"
    _ if to.has_bumped => "bumps"
    _ if to.place == from.place => "hops_in_place"
    "H" => "hops"
    else => "hops_back"
  }
}

test "each dancer's preview is the step that they would take" {
  set_time_limit(120s)
  (index, letters) = each((0, ""), (0, "LHR"), (0, "LLBLLLLRLRRH"), (7, "HHLH"), (11, "HLRHLL"))
  piece = programme.pieces[index]
  tab = open_at(piece.title)
  call_out(tab, letters)
  plain = model_of(piece.figure, letters)
  for letter in ["H", "B", "L", "R"] {
    tab.hover(names_for(letter).1)
    expect tab.count(css(".preview")) == plain.side.size
    for i, walker in plain.side {
      preview =
        ".preview[transform^='translate({walker.place.x * 100 + 50} {walker.place.y * 84 + 42})']"
      next = plain.after(letter).side[i]
      expect tab.attribute(css(preview), "data-motion") == motion_of(walker, next)
      if next.place != walker.place {
        expect arrow(tab, "{preview} [stroke='{cast.member(i).color}']") == names_for(next.did).0
        expect tab.attribute(css(preview), "transform") is some(turn)
          and turn.ends_with("rotate({degrees(walker.place)})")
      }
    }
  }
}

test "a preview doesn't outlast the buttons, however the dance is finished" {
  tab = open_muted()
  call_out(tab, "HHHR")
  tab.press("z")
  tab.hover("Hop")
  expect tab.count(css(".preview")) == 3
  tab.press(each("right", "y"))
  wait(1s)
  tab.click("Next dance")
  expect tab.count(css(".preview")) == 0
}

test "Shift with an arrow previews its call, and makes none whichever is let go first" {
  tab = open_muted()
  tab.press("up")
  hold(tab, "shift left")
  expect preview(tab) == "turns_left hops waits"
  (first, second) = each(("shift", "left"), ("left", "shift"))
  tab.key_up(first)
  expect preview(tab) == ""
  tab.key_repeat(second)
  wait(1s)
  tab.key_up(second)
  expect tally(tab) == "1 call, par 4" and preview(tab) == ""
  tab.press("z")
  expect tally(tab) == "0 calls, par 4"
  tab.press("left")
  expect tally(tab) == "1 call, par 4"
}

test "of two arrows that are held, the later shows" {
  tab = open_muted()
  hold(tab, "shift left up")
  tab.key_repeat("left")
  expect preview(tab) == hop
  tab.key_up("shift")
  expect preview(tab) == ""
  tab.key_down("shift")
  expect preview(tab) == hop
  tab.key_up("up")
  expect preview(tab) == left and tally(tab) == "0 calls, par 4"
}

test "a key's preview ends when the window loses the focus" {
  tab = open_muted()
  hold(tab, "shift left")
  expect preview(tab) == left
  tab.hide()
  tab.show()
  expect preview(tab) == "" and tally(tab) == "0 calls, par 4"
}

test "keys that are let go in a dialog leave no preview, and call again afterward" {
  tab = open_muted()
  hold(tab, "shift left")
  tab.click(each("How to play", "Dances"))
  for key in ["left", "shift"] { tab.key_up(key) }
  tab.click("Close")
  expect preview(tab) == ""
  tab.press("left")
  expect tally(tab) == "1 call, par 4"
}

test "a button that's reached by Tab previews its call while it has the focus" {
  tab = open_muted()
  tab_to_hop(tab)
  expect preview(tab) == hop
  for expected in ["hops_in_place waits waits", left, right, ""] {
    tab.press("tab")
    expect preview(tab) == expected
  }

  expect tab.is_focused("Hint") and tally(tab) == "0 calls, par 4"
  tab.press("shift+tab")
  expect preview(tab) == right
  tab.press("enter")
  expect tally(tab) == "1 call, par 4" and preview(tab) == "turns_right turns_right waits"
}

test "a button that has the focus from a click previews nothing once the mouse has left" {
  tab = open_muted()
  tab_to_hop(tab)
  tab.click("Turn left")
  tab.hover("Dances")
  tab.press("z")
  expect tab.is_focused("Turn left") and preview(tab) == ""
}

test "the latest of the mouse and the keys shows, and the one before comes back when it ends" {
  tab = open_muted()
  tab_to_hop(tab)
  tab.hover("Turn right")
  expect preview(tab) == right
  hold(tab, "shift left")
  expect preview(tab) == left
  tab.hover("Dances")
  expect preview(tab) == left
  tab.hover("Turn right")
  tab.key_repeat("left")
  expect preview(tab) == right
  tab.hover("Dances")
  expect preview(tab) == left
  tab.key_up("left")
  expect preview(tab) == hop
}

test "no key's preview shows in a performance, or outlasts it" {
  tab = open_muted()
  call_out(tab, "HHH")
  tab_to_hop(tab)
  hold(tab, "right shift left")
  wait(3500ms)
  expect tab.is_visible("Beat 1 of 4") and preview(tab) == ""
  for key in ["right", "left", "shift"] { tab.key_up(key) }
  tab.click("Next dance")

  // The mouse would otherwise be resting where a call's button has appeared.
  tab.hover("Dances")
  expect preview(tab) == ""
}

test "a finger that's held previews the call and doesn't make it, and a tap makes it" {
  tab = open_on_phone()
  for label in ["Turn left", "Hop", "Turn right"] { tab.tap(label) }
  tab.finger_down("Hop", 20.0, 20.0)
  wait(1s)
  expect preview(tab) == "bumps turns_right turns_left"
  tab.finger_up()
  expect tally(tab) == "3 calls, par 4" and preview(tab) == ""
  tab.tap("Hop")
  wait(1s)
  expect tally(tab) == "4 calls, par 4" and preview(tab) == ""
  expect roster(tab)[0] == "1 behind: Hop"
}

test "a hold takes half a second" {
  (time, shown, count) = each((490ms, "", "1 call"), (500ms, hop, "0 calls"))
  tab = open_on_phone()
  tab.finger_down("Hop", 20.0, 20.0)
  wait(time)
  expect preview(tab) == shown
  tab.finger_up()
  wait(1s)
  expect tally(tab) == "{count}, par 4" and preview(tab) == ""
}

test "a held finger that wanders keeps its preview, and a swipe still scrolls the page" {
  is_held = each(true, false)
  tab = open_on_phone()
  tab.resize(390, 560)
  tab.finger_down("Hop", 20.0, 50.0)
  top = tab.bounding_box(css(".masthead")).y
  if is_held { wait(1s) }
  tab.finger_move("Hop", 20.0, -30.0)
  wait(1s)
  expect preview(tab) == if is_held { hop } else { "" }
  expect (tab.bounding_box(css(".masthead")).y == top) == is_held
  tab.finger_up()
  expect tally(tab) == "0 calls, par 4" and preview(tab) == ""
}

test "after a hold is lifted or interrupted, the next tap, click or Enter calls" {
  tab = open_on_phone()
  tab.finger_down("Hop", 20.0, 20.0)
  wait(1s)
  if each(true, false) { tab.finger_up() } else { tab.cancel_touch() }
  expect tally(tab) == "0 calls, par 4" and preview(tab) == ""
  match each("tap", "click", "enter") {
    "tap" => tab.tap("Hop")
    "click" => tab.click("Hop")
    else => tab.press_in("Hop", "enter")
  }

  expect tally(tab) == "1 call, par 4"
}

test "the latest of two fingers and the mouse shows" {
  tab = open_muted()
  tab.hover("Turn right")
  tab.finger_down("Hop", 20.0, 20.0)
  wait(1s)
  expect preview(tab) == hop
  tab.finger_down("Turn left", 20.0, 20.0, finger: 2)
  wait(1s)
  expect preview(tab) == left
  tab.finger_up(finger: 2)
  expect preview(tab) == hop
  tab.finger_up()
  expect preview(tab) == right and tally(tab) == "0 calls, par 4"
}

test "a slow click still calls" {
  tab = open_muted()
  tab.hover("Hop")
  tab.pointer_down()
  wait(2s)
  tab.pointer_up()
  expect tally(tab) == "1 call, par 4" and preview(tab) == "hops hops waits"
}

test "a finger that's down when the dance is finished leaves no preview" {
  tab = open_on_phone()
  for _ in 0..3 { tab.press("up") }
  tab.finger_down("Hop", 20.0, 20.0)
  wait(each(100ms, 1s))
  tab.press("right")
  tab.cancel_touch()
  tab.press("z")
  wait(1s)
  expect tally(tab) == "3 calls, par 4" and preview(tab) == ""
}

const arrows: List<Text> = ["up", "down", "left", "right"]

// Ada's step for each call after L, H, R. Ben then turns right, and Old Col left, whatever it is.
const adas_steps: List<Text> = ["bumps", "hops_in_place", "turns_left", "turns_right"]

// Returns a tab that's three calls in, with a fourth to redo.
fn midway() -> BrowserTab {
  tab = open_muted()
  press_all(tab, "left up right down z")
  tab
}

fn check_untouched(tab: BrowserTab, saved_before: [Text?]) {
  expect all_saved(tab) == saved_before and tally(tab) == "3 calls, par 4"
  tab.press("y")
  for count in reverse 1..=4 {
    expect tally(tab) == "{count.with_noun("call", "calls")}, par 4"
    tab.press("z")
  }

  expect tab.is_disabled("Undo")
}

test "a finger previews each call, and changes no call, undo step or save" {
  tab = midway()
  before = all_saved(tab)
  for i, call in Call.all {
    tab.finger_down(call.label, 20.0, 20.0)
    wait(1s)
    expect preview(tab) == "{adas_steps[i]} turns_right turns_left"
    tab.finger_up()
  }

  check_untouched(tab, before)
}

// The calls are numbered as in `arrows`, and each comes with the turn on which its preview began.
type Hands {
  mouse: (Int, Int)? = none,
  focus: (Int, Int) = (0, 0),
  arrows: List<(Int, Int)> = [],
  shift: Int? = none,
}

fn Hands.latest(self) -> Int {
  var found: List<(Int, Int)> = [@focus]
  if @mouse is some(resting) { found.push(resting) }
  if @shift is some(since) {
    found += @arrows.map(((call, turn)) => (call, max(turn, since)))
  }

  found.sorted_by(((_, turn)) => turn)[found.size - 1].0
}

fn Hands.move(edit self, tab: BrowserTab, kind: Int, call: Int, turn: Int) {
  match kind {
    0 if @mouse?.0 == call => {
      tab.hover("Dances")
      @mouse = none
    }
    0 => {
      tab.hover(Call.all[call].label)
      @mouse = (call, turn)
    }
    1 => {
      next = @focus.0 + (if @shift is none { 1 } else { -1 })
      if not (0 <= next < 4) { return }
      tab.press("tab")
      @focus = (next, turn)
    }
    2 => {
      if @shift is none { tab.key_down("shift") } else { tab.key_up("shift") }
      @shift = if @shift is none { turn } else { none }
    }
    3 if @arrows.any(held => held.0 == call) => tab.key_repeat(arrows[call])
    _ if @arrows.any(held => held.0 == call) => {
      tab.key_up(arrows[call])
      @arrows.retain(held => held.0 != call)
    }
    else => if @shift is not none {
      tab.key_down(arrows[call])
      @arrows.push((call, turn))
    }
  }
}

test "however the mouse and keys are mixed, the latest preview shows and nothing else changes" {
  set_time_limit(120s)
  var rng = random.new(each(0..6)), hands = Hands {}
  tab = midway()
  before = all_saved(tab)
  tab_to_hop(tab)
  for turn in 1..=50 {
    hands.move(tab, rng.below(6), rng.below(4), turn)
    expect preview(tab) == "{adas_steps[hands.latest()]} turns_right turns_left"
  }

  if hands.shift is not none { tab.key_up("shift") }
  check_untouched(tab, before)
}

test "the tip and the help tell how to preview, and a phone's tip speaks only of fingers" {
  (desk, phone) = (open_muted(), open_on_phone())
  (desks_tip, phones_tip) = (desk.texts(css(".tip")), phone.texts(css(".tip")))
  expect desks_tip.size == 1 and phones_tip.size == 1
  for tab in [desk, phone] { tab.click("How to play") }
  for word in ["pointer", "finger", "Shift", "Tab"] {
    expect desks_tip[0].contains(word) and phones_tip[0].contains(word) == (word == "finger")
    for tab in [desk, phone] { expect tab.has_text(css(".help section"), word) }
  }
}
