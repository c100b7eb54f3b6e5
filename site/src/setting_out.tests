// Setting out a green, by the mouse, a finger and the keyboard.
import test_tabs { css, open_blank_tab, role, wait }
import ./helpers/acting { call_out, copied_link, keep_as, link_to, press_all, setting_out, spot }
import ./helpers/reading { commentary, dancers, marks, name_tags, tally, title }
import ./rules/answers { rhyz }

with test_tabs

// These steps turn the start of Shepherd's Hey into that of `rhyz`.
fn steps_to_rhyz() -> List<Text> {
  [
    spot(2, 3), spot(1, 1), spot(1, 4), spot(1, 3), spot(3, 1), spot(4, 1), "Turn", spot(1, 1),
    spot(1, 1), spot(1, 1), "Sheep", spot(2, 2), "4 wide", "3 deep",
  ]
}

test "a dance is set out, called, kept and played" {
  set_time_limit(120s)
  tab = setting_out()
  expect dancers(tab) == "1,4> 3,1v 2,3v" and tab.count(css(".mark")) == 0
  for target in steps_to_rhyz() + ["Move", spot(4, 1), spot(2, 2)] { tab.click(target) }
  expect commentary(tab) == "That would put Ben and a sheep on one spot."
  tab.click("3 wide")
  expect commentary(tab) == "That would leave Ben off the green."
  expect dancers(tab) == "1,3> 4,1v 1,1>" and tab.count(css(".spot")) == 12
  expect tab.attribute("4 wide", "aria-pressed") == "true"

  tab.click("Call the steps")
  call_out(tab, "HLHRHL")
  keep_as(tab, "Rhyz & <Co> #1 é")
  expect title(tab) == "Rhyz & <Co> #1 é" and tally(tab) == "0 calls, par 5"
  expect marks(tab) == "3,3^ 4,3v 2,1^"
  expect copied_link(tab, "Copy puzzle link") == link_to(rhyz)
  tab.click("Dances")
  expect tab.count(css(".rosette")) == 0
  tab.click("Close")
  tab.click("Hint")
  expect commentary(tab) == "Try “Hop”. It leads to a finish on call 5."
  for (letters, prize) in [("HLHRHL", "Silver"), ("HLRHL", "Gold")] {
    tab.press("r")
    call_out(tab, letters)
    expect tab.is_visible(role(:img, "{prize} rosette"))
  }

  tab.reload()
  tab.click("Dances")
  expect tab.count(css(".own [aria-label='Gold rosette']")) == 1
  expect tab.count(css(".own [data-prop=sheep]")) == 1 and tab.is_visible("0 of 12 danced")
}

test "a dance can be made by a finger, on a phone" {
  set_time_limit(120s)
  tab = open_blank_tab()
  tab.add_touch_screen()
  tab.resize(320, 640)
  tab.visit("/")
  for target in ["Dances", "Make a dance"] { tab.tap(target) }
  for target in steps_to_rhyz() { tab.tap(target) }
  expect dancers(tab) == "1,3> 4,1v 1,1>" and not tab.overflows_horizontally(css("html"))
  for target in ["Call the steps", "Hop"] { tab.tap(target) }
  tab.type("Title", "W".repeat(40))
  expect not tab.overflows_horizontally(css("html"))
  tab.tap("Keep this dance")
  wait(100ms)
  expect tally(tab) == "0 calls, par 1" and not tab.overflows_horizontally(css("html"))
}

test "the keyboard sets out a green, and its arrows and letters call nothing" {
  tab = setting_out()
  tab.press_in("Give up", "tab")
  expect tab.is_focused("Column 1, row 1: empty")
  press_all(tab, "up right right enter")
  expect commentary(tab) == "Press the spot to move Ben to."
  for key in ["down", "space", "left", "down", "enter", "escape", "left", "enter", "h", "r"] {
    tab.press(key)
  }

  expect dancers(tab) == "1,4> 3,2v 2,3v" and tally(tab) == "0 calls, 9 at most"
  press_all(tab, "tab tab enter shift+tab shift+tab down enter")
  expect tab.is_focused("Column 1, row 4: Ada, facing south")
}

test "dancers join with their usual lags, and obstacles come and go" {
  tab = setting_out("Bean Setting")
  for target in ["6 dancers", "Remove", spot(2, 2), "Maypole", spot(2, 2), "Barrel", spot(1, 4)] {
    tab.click(target)
  }

  tab.click(spot(4, 3))
  expect commentary(tab) == "That would put a sheep and a barrel on one spot."
  tab.reload()
  expect name_tags(tab) == ["A", "B −1", "C −3", "D", "E −1", "F −2"]
  expect dancers(tab) == "4,2v 5,3v 2,1> 1,1v 3,1v 4,1v"
  expect [spot(2, 2), spot(1, 4), spot(4, 3)].map(it => tab.name_of(it))
    == ["Column 2, row 2: maypole", "Column 1, row 4: barrel", "Column 4, row 3: sheep"]

  // Fay is picked up, and then leaves the side.
  for target in [spot(4, 1), "4 dancers", spot(5, 1)] { tab.click(target) }
  expect dancers(tab) == "4,2v 5,3v 2,1> 1,1v"
}

test "changing the green keeps the calls, with their redo, and dances them afresh" {
  tab = setting_out()
  tab.click("Call the steps")
  call_out(tab, "HHH")
  tab.press("z")
  expect dancers(tab) == "3,4> 3,2v 2,3v"
  for target in ["Change the green", "Barrel", spot(3, 4)] { tab.click(target) }
  expect dancers(tab) == "1,4> 3,1v 2,3v"
  tab.press("z")
  tab.click("Call the steps")
  expect dancers(tab) == "2,4> 3,2v 2,3v" and tally(tab) == "2 calls, 9 at most"
  tab.press("y")
  expect dancers(tab) == "2,4> 3,3v 2,3v"
}

test "the maker survives being used at random" {
  set_time_limit(120s)
  tab = setting_out()
  if each(true, false) { tab.click("Call the steps") }
  tab.run_random_steps(60)
}
