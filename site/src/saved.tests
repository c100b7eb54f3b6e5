import test_tabs { css, wait }
import ./helpers/acting { call_out, choose, open_muted }
import ./helpers/reading { card, dancers, marks, tally }
import ./rules/answers { shortest }

with test_tabs

test "the whole programme can be danced at par, one piece after another" {
  set_time_limit(120s)
  tab = open_muted()
  for i, answer in shortest {
    expect tab.is_visible("Dance {i + 1} of 12") and tab.is_disabled("Undo")
    call_out(tab, answer)
    expect dancers(tab) == marks(tab) and tab.is_visible("Perfect. It can’t be done in fewer.")
    expect tab.attribute(css(".verdict .rosette"), "aria-label") == "Gold rosette"
    wait(1s)
    tab.click(if i < 11 { "Next dance" } else { "Your rosettes" })
  }

  expect tab.is_visible("12 of 12 danced")
  expect tab.count(css(".programme [aria-label='Gold rosette']")) == 12
}

test "the best finish is kept through a reload, and a worse one doesn't replace it" {
  tab = open_muted()
  expect card(tab, "shepherds-hey") == "Par 4"
  for (letters, best, prize) in [
    ("LLBLLLLRLRRHHR", 14, "Bronze"), ("LRHHHR", 6, "Silver"), ("HHHR", 4, "Gold"),
    ("LRHHHR", 4, "Gold"),
  ] {
    call_out(tab, letters)
    tab.reload()
    expect card(tab, "shepherds-hey") == "Par 4 · best {best}"
    tab.click("Dances")
    expect tab.attribute(css(".prize svg"), "aria-label") == "{prize} rosette"
    tab.click("Close")
  }
}

test "looking at the programme doesn't disturb a dance" {
  tab = open_muted()
  call_out(tab, "HH")
  tab.click("Dances")
  tab.press("up")
  tab.click("Shepherd’s Hey")
  expect tally(tab) == "2 calls, par 4"
}

test "moving on stops the performance, and the best can be watched later" {
  tab = open_muted()
  call_out(tab, "HHHR")
  wait(4s)
  tab.click("Next dance")
  wait(10s)
  expect dancers(tab) == "4,3^ 5,1< 2,1v"
  choose(tab, "Watch your best Shepherd’s Hey")
  wait(1500ms)
  expect dancers(tab) == "2,4> 3,1v 2,3v" and tab.is_visible("Beat 1 of 4")
}

test "two tabs each keep their own dance, and share their rosettes" {
  (one, other) = (open_muted(), open_muted())
  choose(other, "Country Gardens")
  call_out(one, "HHH")
  call_out(other, "HLHL")
  call_out(one, "R")
  expect card(one, "country-gardens") == "Par 4 · best 4"
  expect card(other, "shepherds-hey") == "Par 4 · best 4"
}

test "of two tabs that dance the same piece, the shorter finish is kept, whichever ends first" {
  (quick, slow) = (open_muted(), open_muted())
  call_out(quick, "HHH")
  call_out(slow, "LRHHH")
  for tab in each([quick, slow], [slow, quick]) { call_out(tab, "R") }
  for tab in [quick, slow] { expect card(tab, "shepherds-hey") == "Par 4 · best 4" }
}

// A tab can be late to hear of another's save, as when it's in the background.
test "a shorter finish that this tab hasn't heard of isn't replaced" {
  tab = open_muted()
  call_out(tab, "LRHHH")
  tab.store(:local, "dancers-a-beat-behind", `{"best":{"shepherds-hey":"HHHR"}}`, is_heard: false)
  call_out(tab, "R")
  tab.reload()
  expect card(tab, "shepherds-hey") == "Par 4 · best 4"
}

test "saved calls that don't finish the dance earn nothing, and can be beaten" {
  tab = open_muted()
  text = each(`{"latest_piece":"gone","best":{"shepherds-hey":"H","trunkles":"??"}}`, "nonsense")
  tab.store(:local, "dancers-a-beat-behind", text)
  tab.reload()
  expect card(tab, "shepherds-hey") == "Par 4"
  call_out(tab, "HHHR")
  expect card(tab, "shepherds-hey") == "Par 4 · best 4"
}

test "a thumbnail shows its dance's obstacles" {
  tab = open_muted()
  tab.click("Dances")
  expect tab.count(css("[data-piece=shepherds-hey] [data-prop]")) == 0
  expect tab.count(css("[data-piece=maid-of-the-mill] [data-prop=maypole]")) == 1
  expect tab.count(css("[data-piece=rigs-o-marlow] [data-prop=barrel]")) == 2
  for place in ["150 126", "350 210"] {
    sheep = "[data-prop=sheep][transform^='translate({place})']"
    expect tab.count(css("[data-piece=bean-setting] {sheep}")) == 1
  }
}
