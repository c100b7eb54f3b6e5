// Calling and keeping a dance of one's own.
import test_tabs { BrowserTab, css, role, wait }
import ./helpers/acting {
  answer, begin_draft, call_out, choose, follow, keep_as, link_to, open_at, open_muted, press_all,
}
import ./helpers/reading {
  commentary, dancers, marks, preview, ribbon, tally, title, toasts, your_dances,
}
import ./rules/answers { rhyz }

with test_tabs

fn objection(tab: BrowserTab) -> Text { tab.texts(css(".keeping [role=alert]")).join("") }

test "making one of the twelve again opens it, with its calls" {
  tab = open_muted()
  call_out(tab, "HH")
  begin_draft(tab, "B")
  keep_as(tab, "Mine")
  expect objection(tab)
    == "Everyone stands and faces just as they started, so there’s nothing to dance."
  tab.click("Undo")
  expect objection(tab) == ""
  call_out(tab, "LLLLHHHR")
  keep_as(tab, "Mine")
  expect toasts(tab) == "You already have that dance, as “Shepherd’s Hey”."
  expect title(tab) == "Shepherd’s Hey" and ribbon(tab) == ["wait C", "hop", "hop B", "next A"]
  expect your_dances(tab) == []
}

test "two dances share a title, and each has its own par and best" {
  set_time_limit(120s)
  tab = open_muted()
  begin_draft(tab, "H")
  keep_as(tab, "Twins")
  expect title(tab) == "Twins" and tally(tab) == "0 calls, par 1"
  call_out(tab, "H")
  expect tab.is_visible("Danced in 1 call")

  begin_draft(tab, "LLLLLLLL")
  keep_as(tab, "Twins")
  expect tally(tab) == "0 calls, par 4" and marks(tab) == "1,4> 3,1< 2,3>"
  expect your_dances(tab) == ["Twins: Par 1 · best 1", "Twins: Par 4"]
  call_out(tab, "LLLL")
  expect tab.is_visible("Danced in 4 calls") and tab.is_visible(role(:img, "Gold rosette"))

  choose(tab, css(".own li:first-child .remove"))
  answer(tab, "Remove")
  expect tab.count(css(".own [aria-label='Gold rosette']")) == 1
  tab.click("Close")
  begin_draft(tab, "H")
  keep_as(tab, "Twins")
  expect your_dances(tab) == ["Twins: Par 4 · best 4", "Twins: Par 1"]
}

test "a draft takes nine calls and survives a reload, and its par may be less" {
  set_time_limit(120s)
  tab = open_at("Bonny Green Garters")
  begin_draft(tab, "HRHLHHLB")
  tab.hover("Hop")
  expect preview(tab) != ""
  call_out(tab, "RH")
  expect commentary(tab) == "A dance can have no more than 9 calls." and preview(tab) == ""
  tab.type("Title", "Nine")
  called = ribbon(tab)
  tab.reload()
  expect tally(tab) == "9 calls, 9 at most" and ribbon(tab) == called
  expect tab.value("Title") == "Nine"
  press_all(tab, "z y")
  keep_as(tab, "Nine")
  expect tally(tab) == "0 calls, par 9" and marks(tab) == "4,4> 4,3> 2,1v 5,1< 3,2< 2,3v"

  begin_draft(tab, "HLHRHLHRH")
  keep_as(tab, "Eight")
  expect tally(tab) == "0 calls, par 8"
  call_out(tab, "HLHRHHBH")
  expect tab.is_visible(role(:img, "Gold rosette"))
}

test "a draft has the usual keys and previews, and no marks or hints" {
  tab = open_muted()
  call_out(tab, "HHHR")
  begin_draft(tab)
  press_all(tab, "up left down z z y r z h")
  wait(10s)
  expect ribbon(tab) == ["hop", "left B", "next AC"] and dancers(tab) == "2,4^ 3,2v 2,3v"
  expect commentary(tab) == "Ada and Old Col clash sticks, and are in time."
  expect tab.count(css(".mark, .mark-tag, .placed")) == 0 and not tab.is_visible("Hint")
  for key in ["shift", "right"] { tab.key_down(key) }
  expect preview(tab) == "turns_right turns_left turns_right"
}

test "typing a title sets off no shortcut, and it's kept trimmed or refused" {
  tab = open_muted()
  begin_draft(tab, "HH")
  tab.hover("Title")
  for key in ["r", "h", "y", "z", "left", "up", "shift+left", "ctrl+z", "ctrl+shift+z"] {
    tab.press_in("Title", key)
    expect tally(tab) == "2 calls, 9 at most" and preview(tab) == ""
  }

  for name in ["  ", "x".repeat(41)] {
    keep_as(tab, name)
    expect objection(tab) == "Give it a title of 1 to 40 characters."
  }

  keep_as(tab, " {"x".repeat(40)} ")
  expect title(tab) == "x".repeat(40)
}

test "giving up asks first, and costs the half-called dance no call and no redo" {
  tab = open_muted()
  call_out(tab, "HHL")
  tab.press("z")
  begin_draft(tab, "RR")
  tab.press("z")
  tab.click("Give up")
  answer(tab, "Cancel")
  expect tally(tab) == "1 call, 9 at most"
  tab.click("Give up")
  answer(tab, "Give up")
  tab.press("y")
  expect ribbon(tab) == ["hop C", "hop", "left", "next AB"]
  tab.reload()
  expect tally(tab) == "3 calls, par 4"
}

test "a draft waits while the player is at another dance, and isn't replaced unasked" {
  tab = open_muted()
  begin_draft(tab, "HL")
  if each(true, false) { choose(tab, "Trunkles") } else { follow(tab, link_to(rhyz)) }
  call_out(tab, "R")
  tab.reload()
  expect tally(tab).starts_with("1 call, par")
  choose(tab, "Make a dance")
  answer(tab, "Cancel")
  tab.click("Back to your draft")
  expect ribbon(tab) == ["hop", "left B", "next AC"]
  keep_as(tab, "Mine")
  tab.click("Dances")
  expect not tab.is_visible("Back to your draft")
}

test "a draft stays if the browser has no room for its dance" {
  tab = open_muted()
  begin_draft(tab, "HL")
  tab.type("Title", "Mine")
  tab.set_storage_full(true)
  keep_as(tab, "Mine")
  expect title(tab) == "Mine"
  tab.reload()
  expect tally(tab) == "2 calls, 9 at most"
}

test "a saved draft that breaks a limit is dropped" {
  tab = open_muted()
  begin_draft(tab, "H")
  key = "dancers-a-beat-behind.draft"
  text = tab.stored(:session, key) else ""
  tab.store(:session, key, each("nonsense", text.replace(`"width":5`, `"width":1`)))
  tab.reload()
  expect tally(tab) == "0 calls, par 4"
}
