// The best finish of each dance, which the browser keeps and its tabs share.
import test_tabs { css }
import ./helpers/acting { call_out, choose, open_muted }
import ./helpers/reading { card }

with test_tabs

test "the best finish is kept through a reload, and a worse one doesn't replace it" {
  tab = open_muted()
  expect card(tab, "shepherds-hey") == "Par 4"
  for (letters, best, prize) in [
    ("LLBLLLLRLRRHHR", 14, "Bronze"), ("LRHHHR", 6, "Silver"), ("HHHR", 4, "Gold"),
    ("LRHHHR", 4, "Gold"),
  ] {
    call_out(tab, letters)
    tab.reload()
    expect card(tab, "shepherds-hey") == "Par 4 · best {best}"
    tab.click("Dances")
    expect tab.attribute(css(".prize svg"), "aria-label") == "{prize} rosette"
    tab.click("Close")
  }
}

test "two tabs each keep their own dance, and share their rosettes" {
  (one, other) = (open_muted(), open_muted())
  choose(other, "Country Gardens")
  call_out(one, "HHH")
  call_out(other, "HLHL")
  call_out(one, "R")
  expect card(one, "country-gardens") == "Par 4 · best 4"
  expect card(other, "shepherds-hey") == "Par 4 · best 4"
}

test "of two tabs that dance the same piece, the shorter finish is kept, whichever ends first" {
  (quick, slow) = (open_muted(), open_muted())
  call_out(quick, "HHH")
  call_out(slow, "LRHHH")
  for tab in each([quick, slow], [slow, quick]) { call_out(tab, "R") }
  for tab in [quick, slow] { expect card(tab, "shepherds-hey") == "Par 4 · best 4" }
}

// A tab can be late to hear of another's save, as when it's in the background.
test "a shorter finish that this tab hasn't heard of isn't replaced" {
  tab = open_muted()
  call_out(tab, "LRHHH")
  tab.store(:local, "dancers-a-beat-behind", `{"best":{"shepherds-hey":"HHHR"}}`, is_heard: false)
  call_out(tab, "R")
  tab.reload()
  expect card(tab, "shepherds-hey") == "Par 4 · best 4"
}

test "saved calls that don't finish the dance earn nothing, and can be beaten" {
  tab = open_muted()
  text = each(`{"latest_piece":"gone","best":{"shepherds-hey":"H","trunkles":"??"}}`, "nonsense")
  tab.store(:local, "dancers-a-beat-behind", text)
  tab.reload()
  expect card(tab, "shepherds-hey") == "Par 4"
  call_out(tab, "HHHR")
  expect card(tab, "shepherds-hey") == "Par 4 · best 4"
}
