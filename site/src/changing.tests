// Changing an earlier call on the ribbon.
import random
import test_tabs { BrowserTab, css, role, wait }
import ./helpers/acting {
  begin_draft, call_out, change, choose, click_at, keep_as, numbered, offered, open_at, open_muted,
  open_on_phone, press_all, remove_dance,
}
import ./helpers/comparing { check_calling, names_for }
import ./helpers/reading {
  commentary, dancers, letters_called, line, marks, name_tags, preview, tally,
}
import ./rules/answers { shortest }
import ./rules/model { model_of }
import ./rules/programme

with test_tabs

fn offer_title(tab: BrowserTab) -> Text { tab.texts(css(".offer p")).join("") }

test "a changed call is danced afresh from the start, and survives a reload" {
  tab = open_muted()
  call_out(tab, "HRBLL")
  expect name_tags(tab) == ["A −3", "B −1", "C −5"] and commentary(tab).contains("stuck")
  tab.click(numbered(2))
  expect offer_title(tab) == "Change call 2"
  expect tab.texts(css(".offer [aria-checked]")) == ["Hop", "Hop back", "Turn left", "Turn right"]
  expect tab.texts(css(".offer [aria-checked=true]")) == ["Turn right"]
  expect tab.texts(css(".tile[aria-expanded=true]")) == ["2"]
  tab.click(offered("Hop"))
  for _ in 0..2 {
    expect letters_called(tab) == "HHBLL"
      and tally(tab) == "5 calls, par 4"
      and offer_title(tab) == ""
    expect dancers(tab) == "2,4< 3,2> 2,3>" and name_tags(tab) == ["A", "B −1", "C"]
    tab.reload()
  }
}

test "a change that reaches the formation is a finish, and drops the later calls" {
  tab = open_muted()
  call_out(tab, "HBHLHR")
  change(tab, 4, "Hop")
  expect tab.is_visible("Danced in 6 calls") and tab.is_visible(role(:img, "Silver rosette"))
  wait(1s)
  tab.click("Start again")
  call_out(tab, "HLHRLL")
  change(tab, 2, "Hop")
  expect tab.is_visible("Danced in 4 calls") and tab.is_visible(role(:img, "Gold rosette"))
  expect line(tab, "ada") == "hop hop hop right" and tab.count(css(".petal")) > 0

  // The performance begins by itself.
  wait(2s)
  expect dancers(tab) == "1,4> 3,1v 2,3v"
  tab.press("z")
  wait(5s)
  expect letters_called(tab) == "HLHRLL" and tally(tab) == "6 calls, par 4"
  tab.press("y")
  expect letters_called(tab) == "HHHR" and tab.is_visible("Danced in 4 calls")
  tab.press("z")
  tab.reload()
  expect letters_called(tab) == "HLHRLL"
  tab.click("Dances")
  expect tab.is_visible("Par 4 · best 4")
}

test "a change shows what its calls give from the start, and one Undo gives back the old ones" {
  set_time_limit(120s)
  index = each(0, 3, 7, 11)
  piece = programme.pieces[index]
  tab = open_at(piece.title)
  var rng = random.new(index)
  var plain = model_of(piece.figure, shortest[index][1..] + "LH")
  call_out(tab, plain.letters)
  for _ in 0..6 {
    at = rng.below(plain.letters.size)
    others = ["H", "B", "L", "R"].filter(other => other != plain.letters[at..at + 1])
    letter = others[rng.below(3)]
    changed = model_of(piece.figure, "{plain.letters[..at]}{letter}{plain.letters[at + 1..]}")
    change(tab, at + 1, names_for(letter).1)
    check_calling(tab, changed)
    tab.press("z")
    check_calling(tab, plain)
    if changed.is_over() { continue }
    tab.press("y")
    check_calling(tab, changed)
    plain = changed
  }
}

test "only a change to another call clears what could be redone" {
  set_time_limit(120s)
  tab = open_muted()
  if each(true, false) { begin_draft(tab) }
  call_out(tab, "HLH")
  tab.click("Undo")
  change(tab, 2, "Turn left")
  expect offer_title(tab) == ""
  tab.click(numbered(1))
  tab.press("escape")
  expect letters_called(tab) == "HL" and offer_title(tab) == ""
  tab.press("y")
  expect letters_called(tab) == "HLH"
  tab.click("Undo")
  change(tab, 1, "Hop back")
  tab.press("y")
  expect letters_called(tab) == "BL"
  tab.click("Undo")
  expect letters_called(tab) == "HL"
  tab.press("y")
  expect letters_called(tab) == "BL"
}

test "a full draft can be changed, and keeps all nine of its calls" {
  set_time_limit(120s)
  tab = open_at("Bonny Green Garters")
  begin_draft(tab, "HRHLHHLBR")
  change(tab, 2, "Turn left")
  if each(true, false) { tab.reload() }
  call_out(tab, "H")
  expect letters_called(tab) == "HLHLHHLBR"
    and commentary(tab) == "A dance can have no more than 9 calls."
  keep_as(tab, "Mended")
  expect tally(tab) == "0 calls, par 9" and marks(tab) == "1,2< 2,1v 3,1^ 6,4> 5,1< 3,4>"
}

test "a draft goes on past its dance's formation, and leaves that dance's calls alone" {
  tab = open_muted()
  call_out(tab, "RR")
  begin_draft(tab, "HLHRLL")
  change(tab, 2, "Hop")
  expect letters_called(tab) == "HHHRLL"
  choose(tab, "Shepherd’s Hey")
  expect letters_called(tab) == "RR"
}

test "while the offer is open, no key calls, previews, undoes or redoes" {
  set_time_limit(120s)
  tab = open_muted()
  if each(true, false) { begin_draft(tab) }
  call_out(tab, "HLH")
  tab.press("z")
  tab.click(numbered(1))
  for key in "up down left right y ctrl+shift+z z ctrl+z r h".words() {
    tab.press(key)
    expect letters_called(tab) == "HL" and offer_title(tab) == "Change call 1"
  }

  for key in ["shift", "left"] { tab.key_down(key) }
  expect preview(tab) == "" and tab.count(css(".hint")) == 0
  for key in ["left", "shift"] { tab.key_up(key) }
  tab.press(each("escape", "tab"))
  tab.press("y")
  expect letters_called(tab) == "HLH" and offer_title(tab) == ""
}

test "pressing elsewhere closes the offer, and does nothing else" {
  tab = open_muted()
  call_out(tab, "HL")
  for target in [css(".call-hop"), css(".undo"), css(".again"), numbered(1), numbered(2)] {
    box = tab.bounding_box(target)
    tab.click(numbered(1))
    expect offer_title(tab) == "Change call 1"
    click_at(tab, css("html"), box.x + 20.0, box.y + 20.0)
    expect letters_called(tab) == "HL" and offer_title(tab) == ""
  }
}

test "after an offer that the mouse opened, the arrow keys still call" {
  tab = open_muted()
  call_out(tab, "HL")
  change(tab, 1, each("Hop", "Hop back"))
  press_all(tab, "left right")
  expect letters_called(tab)[1..] == "LLR"
}

test "wait and next can't be changed" {
  tab = open_muted()
  call_out(tab, "H")
  for lag in [0, 2, 3] {
    click_at(tab, css("li[data-lag='{lag}'] .tile"), 10.0, 10.0)
    expect offer_title(tab) == ""
  }

  click_at(tab, css("li[data-lag='1'] .tile"), 10.0, 10.0)
  expect offer_title(tab) == "Change call 1"
}

test "a dance that's finished or being watched can't be changed" {
  is_own = each(true, false)
  tab = open_muted(if is_own { "/" } else { "/?dance=shepherds-hey&calls=HHHR" })
  if is_own { call_out(tab, "HHHR") }
  tab.type("Beat", "3")
  expect letters_called(tab) == "HHH" and [1, 2, 3].all(number => tab.is_disabled(numbered(number)))
}

test "the offer closes if another tab removes its dance" {
  tab = open_muted()
  begin_draft(tab, "HL")
  keep_as(tab, "Mine")
  call_out(tab, "RR")
  tab.click(numbered(2))
  remove_dance(open_muted(), "Mine")
  wait(100ms)
  expect tally(tab) == "0 calls, par 4" and offer_title(tab) == ""
  tab.press("up")
  expect letters_called(tab) == "H"
}

test "the keyboard alone changes a call and goes on calling, and the change is one step" {
  tab = open_muted()
  press_all(tab, "up right down left left")
  tab.press_in("How to play", "tab")
  tab.press("tab")
  expect tab.is_focused("Call 5: Turn left")
  press_all(tab, "left left left left left right")
  expect tab.is_focused("Call 2: Turn right") and letters_called(tab) == "HRBLL"
  button = each("enter", "space")
  press_all(tab, "{button} escape")
  expect tab.is_focused("Call 2: Turn right") and offer_title(tab) == ""
  tab.press(button)
  expect tab.is_focused(offered("Turn right"))
  tab.press("down")
  expect tab.is_focused(offered("Hop"))
  press_all(tab, "{button} right")
  expect letters_called(tab) == "HHBLLR"
  tab.press("z")
  expect letters_called(tab) == "HHBLL"
  tab.press("z")
  expect letters_called(tab) == "HRBLL" and name_tags(tab) == ["A −3", "B −1", "C −5"]
  tab.press("y")
  expect letters_called(tab) == "HHBLL"
  tab.press("y")
  expect letters_called(tab) == "HHBLLR"
}

test "Tab leaves the ribbon from any call, for the buttons" {
  tab = open_muted()
  press_all(tab, "up right down")
  tab.press_in("Call 3: Hop back", each("end", "home"))
  tab.press("tab")
  expect tab.is_focused("Hop")
}

test "a call that the arrows come to is scrolled into view, clear of the lists at the edges" {
  set_time_limit(120s)
  tab = open_muted()
  tab.resize(390, 800)
  call_out(tab, "HRB" + "L".repeat(9))
  tab.focus(numbered(12))
  for key in ("left ".repeat(11) + "right ".repeat(11)).words() {
    tab.press(key)
    wait(100ms)
    call = tab.bounding_box(css(":focus"))
    expect 0.0 <= call.x and call.x + call.width <= 390.0
    for edge in [css(".edge.left"), css(".edge.right")] {
      if tab.count(edge) == 0 { continue }
      list = tab.bounding_box(edge)
      expect call.x + call.width <= list.x or list.x + list.width <= call.x
    }
  }

  expect tab.is_focused(numbered(12)) and tally(tab) == "12 calls, par 4"
}

fn swipe_ribbon(tab: BrowserTab, from: F64, to: F64) {
  tab.finger_down(css(".ribbon ol"), from, 30.0)
  tab.finger_move(css(".ribbon ol"), to, 30.0)
  tab.finger_up()
  wait(500ms)
}

fn fits_window(tab: BrowserTab, target: Str) -> Bool {
  box = tab.bounding_box(target)
  0.0 <= box.x and box.x + box.width <= 390.0 and 0.0 <= box.y and box.y + box.height <= 800.0
}

fn long_muddle_on_phone() -> BrowserTab {
  tab = open_on_phone()
  tab.resize(390, 800)
  for label in ["Hop", "Turn right", "Hop back"] { tab.tap(label) }
  for _ in 0..9 { tab.tap("Turn left") }
  wait(500ms)
  tab
}

test "a finger swipes back to a call, which opens nothing, and then taps to change it" {
  set_time_limit(120s)
  tab = long_muddle_on_phone()
  expect not fits_window(tab, numbered(2))

  // One swipe begins on a call, and the other on the list at the edge.
  for from in [150.0, 30.0] { swipe_ribbon(tab, from, 350.0) }
  expect fits_window(tab, numbered(2)) and offer_title(tab) == ""
  tab.tap(numbered(2))
  expect offer_title(tab) == "Change call 2"
  for label in ["Hop", "Hop back", "Turn left", "Turn right"] {
    expect fits_window(tab, offered(label)) and tab.bounding_box(offered(label)).height >= 44.0
  }

  tab.tap(offered("Hop"))
  expect letters_called(tab) == "HHB" + "L".repeat(9) and tally(tab) == "12 calls, par 4"
  expect dancers(tab) == "2,4^ 3,2v 2,3v" and name_tags(tab) == ["A", "B −1", "C"]
}

fn tap_at(tab: BrowserTab, x: F64, y: F64) {
  tab.finger_down(css("html"), x, y)
  tab.finger_up()
}

test "a tap on the list at an edge doesn't open a call that's hidden under it" {
  set_time_limit(120s)
  tab = long_muddle_on_phone()
  swipe_ribbon(tab, 150.0, 300.0)
  list = tab.bounding_box(css(".edge.{each("left", "right")}"))
  tap_at(tab, list.x + list.width / 2.0, list.y + 30.0)
  expect offer_title(tab) == ""
  tap_at(tab, 195.0, list.y + 30.0)
  expect offer_title(tab) != ""
}

test "a tap on a call's button closes the offer, and makes no call" {
  tab = open_on_phone()
  tab.tap("Hop")
  button = tab.bounding_box(css(".call-hop"))
  tab.tap(numbered(1))
  tap_at(tab, button.x + 20.0, button.y + 20.0)
  expect letters_called(tab) == "H" and offer_title(tab) == ""

  // A second tap in the same instant would be ignored, as a double press.
  wait(1s)
  tap_at(tab, button.x + 20.0, button.y + 20.0)
  expect letters_called(tab) == "HH"
}

test "a finger can undo a change that finished the dance" {
  tab = open_on_phone()
  call_out(tab, "HLHRLL")
  tab.tap(numbered(2))
  tab.tap(offered("Hop"))
  wait(1s)
  tab.tap("Undo")
  expect letters_called(tab) == "HLHRLL"

  // Any other finish has the buttons that it always had.
  change(tab, 1, "Hop back")
  tab.click("Start again")
  call_out(tab, "HHHR")
  expect tab.is_visible("Danced in 4 calls") and not tab.is_visible("Undo")
}

test "the help tells how to change a call" {
  tab = open_muted()
  tab.click("How to play")
  expect tab.has_text(css(".help section"), "To change an earlier call and keep the rest, press it")
}

test "a click on a finished dance's call doesn't take the arrow keys from the caller" {
  tab = open_muted()
  press_all(tab, "up up up right")
  wait(500ms)
  box = tab.bounding_box(numbered(2))
  click_at(tab, css("html"), box.x + 20.0, box.y + 20.0)
  press_all(tab, "z left")
  expect letters_called(tab) == "HHHL" and offer_title(tab) == ""
}
