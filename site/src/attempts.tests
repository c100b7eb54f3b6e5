// A dance that's half called is the player's work, and only they may take its calls away.
import test_tabs { BrowserTab, wait }
import ./reading { call_out, dancers, open_muted, tally }

with test_tabs

fn choose(tab: BrowserTab, label: Str) {
  tab.click("Dances")
  tab.click(label)
}

// Returns a tab whose player has a best of six calls, and is three calls into beating it.
fn halfway_to_gold() -> BrowserTab {
  tab = open_muted()
  call_out(tab, "LRHHHR")
  tab.press("r")
  call_out(tab, "HHH")
  tab
}

test "a half-called dance is still there after a look at the best, another dance or a link" {
  tab = halfway_to_gold()
  match each("best", "other", "link", "reload") {
    "best" => choose(tab, "Watch your best Shepherd’s Hey")
    "other" => choose(tab, "Trunkles")
    "link" => tab.visit("/?dance=shepherds-hey&calls=HHHR")
    else => tab.reload()
  }

  wait(10s)
  choose(tab, "Shepherd’s Hey")
  expect tally(tab) == "3 calls, par 4" and dancers(tab) == "3,3> 2,2v 1,2v"
}

test "a dance that's started from watching its best is the one that a reload comes back to" {
  tab = halfway_to_gold()
  choose(tab, "Trunkles")
  choose(tab, "Watch your best Shepherd’s Hey")
  tab.press("r")
  call_out(tab, "H")
  tab.reload()
  expect tab.is_visible("Dance 1 of 12") and tally(tab) == "1 call, par 4"
}
