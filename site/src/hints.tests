// Whatever a hint says to do, the player can do it.
import test_tabs { BrowserTab }
import ./reading { call_out, commentary, open_muted, tally }

with test_tabs

// Returns a tab that has come back to these calls, which is far quicker than making them all.
fn resumed(letters: Str) -> BrowserTab {
  tab = open_muted()
  tab.store(
    :session,
    "dancers-a-beat-behind.attempts",
    `{"letters":{"shepherds-hey":"` + letters + `"}}`,
  )
  tab.reload()
  tab
}

test "a hint says to start again when Undo can't go back far enough" {
  set_time_limit(120s)
  tab = resumed("L".repeat(1003))
  call_out(tab, "LL")
  tab.click("Hint")
  expect tally(tab) == "1,005 calls, par 4"
  expect commentary(tab) == "Start again to get back on course for par."
  tab.click("Start again")
  call_out(tab, "L")
  tab.click("Hint")
  expect commentary(tab) == "Undo 1 call to get back on course for par."
}
