// A friend's dance stays to hand, and watching it changes nothing of the player's own.
import random
import test_tabs { BrowserTab, css, role, wait }
import ./helpers/acting { call_out, choose, open_muted }
import ./helpers/reading { card, dancers, ribbon, tally }

with test_tabs

const eight = "/?dance=shepherds-hey&calls=LLLLHHHR"
const watch_friend = "Watch your friend’s dance"

fn friend(tab: BrowserTab) -> Text { tab.texts(css(".friend p")).join("") }

fn trying(link: Str, letters: Str) -> BrowserTab {
  tab = open_muted(link)
  tab.click("Try it yourself")
  call_out(tab, letters)
  tab
}

test "a friend's dance waits to be watched, and earns no rosette" {
  tab = open_muted("/?dance=country-gardens&calls=HLHL")
  wait(10s)
  expect tab.is_visible("A friend danced this in 4 calls") and dancers(tab) == "4,3^ 5,1< 2,1v"
  expect tab.count(css("[data-beat]")) == 0
  tab.click("Watch")
  wait(10s)
  expect dancers(tab) == "3,2v 4,2v 2,2v" and tab.count(css("[data-beat]")) == 4
  tab.click("Dances")
  expect tab.is_visible("0 of 12 danced")
}

test "a friend's shorter dance doesn't replace the player's own best" {
  tab = open_muted()
  call_out(tab, "LRHHHR")
  tab.visit("/?dance=shepherds-hey&calls=HHHR")
  tab.click("Watch")
  wait(10s)
  expect tab.is_visible("Beat 4 of 4")
  expect card(tab, "shepherds-hey") == "Par 4 · best 6"
}

test "a friend's dance can be watched in the middle of trying it, and then beaten" {
  tab = trying(eight, "HH")
  tab.reload()
  expect tally(tab) == "2 calls, par 4" and friend(tab) == "Your friend took 8 calls."
  tab.click(watch_friend)
  wait(10s)
  expect tab.is_visible("Beat 0 of 8") and tab.count(css("[data-beat]")) == 0
  tab.click("Watch")
  wait(10s)
  expect tab.is_visible("Beat 8 of 8") and tab.count(css(".rosette")) == 0
  tab.click("Dances")
  expect tab.is_visible("0 of 12 danced")
  tab.click("Close")
  tab.click("Back to your dance")
  expect ribbon(tab) == ["wait C", "hop", "hop B", "next A"]
  call_out(tab, "HR")
  expect tab.is_visible(role(:img, "Gold rosette"))
  expect friend(tab) == "Your 4 calls are fewer than your friend’s 8."
}

test "the result says how the player's count compares, and leads back to the friend's dance" {
  (letters, remark) = each(
    ("HHHR", "Your 4 calls are fewer than your friend’s 6."),
    ("HHHLRR", "Your 6 calls are as many as your friend’s 6."),
    ("LLLLHHHR", "Your 8 calls are more than your friend’s 6."),
  )
  tab = trying("/?dance=shepherds-hey&calls=LRHHHR", letters)
  expect friend(tab) == remark and tab.is_disabled(watch_friend)
  wait(1s)
  tab.click(watch_friend)
  wait(10s)
  expect tab.is_visible("Beat 0 of 6") and not tab.is_visible("Back to your dance")
  tab.click("Try it yourself")
  expect tally(tab) == "0 calls, par 4" and tab.is_disabled("Undo")
}

test "each dance has the latest good link that this tab was sent" {
  tab = open_muted(eight)
  tab.visit("/?dance=shepherds-hey&calls=HHHR")
  tab.visit("/?dance=shepherds-hey&calls=HH")
  expect tab.is_visible("That link doesn’t hold a finished dance.")
  expect friend(tab) == "Your friend took 4 calls."
  choose(tab, "Country Gardens")
  expect friend(tab) == "" and not tab.is_visible(watch_friend)

  other = open_muted()
  for title in ["Shepherd’s Hey", "Country Gardens"] {
    choose(other, title)
    expect friend(other) == ""
  }

  tab.visit(eight)
  tab.visit("/?dance=country-gardens&calls=HLHL")
  choose(tab, "Shepherd’s Hey")
  expect friend(tab) == "Your friend took 8 calls."
  choose(tab, "Country Gardens")
  expect friend(tab) == "Your friend took 4 calls."
}

test "there's a way back to the player's dance only if they have one half called" {
  letters = each("", "L")
  tab = open_muted()
  call_out(tab, letters)
  tab.visit(eight)
  expect tab.is_visible("Back to your dance") == (letters == "L")
  if letters == "L" {
    tab.click("Back to your dance")
    expect tally(tab) == "1 call, par 4"
    tab.click("Undo")
    expect tally(tab) == "0 calls, par 4"
  }
}

test "a friend's dance that's watched from the player's best leaves their half-called one" {
  tab = trying(eight, "HHHR")
  tab.press("r")
  call_out(tab, "HH")
  choose(tab, "Watch your best Shepherd’s Hey")
  wait(1s)
  tab.click(watch_friend)
  tab.click("Back to your dance")
  wait(10s)
  expect tally(tab) == "2 calls, par 4" and dancers(tab) == "3,4> 3,2v 2,3v"
}

test "a player who keeps stopping to watch has the same calls, undo and redo as one who doesn't" {
  set_time_limit(120s)
  var rng = random.new(each(0..4))
  (watcher, caller) = (trying(eight, "B"), trying(eight, "B"))
  for _ in 0..16 {
    key = ["left", "down", "right", "z", "z", "y", "r"][rng.below(7)]
    watcher.click(watch_friend)
    watcher.type("Beat", "{rng.below(9)}")
    for stray in ["up", "z", "y"] { watcher.press(stray) }
    expect watcher.is_visible("A friend danced this in 8 calls")
    if tally(caller) == "0 calls, par 4" {
      watcher.click("Try it yourself")
    } else {
      watcher.click("Back to your dance")
    }

    for tab in [watcher, caller] { tab.press(key) }
    expect ribbon(watcher) == ribbon(caller)
  }

  watcher.click("Dances")
  expect watcher.is_visible("0 of 12 danced")
}

test "a saved link that doesn't finish the dance shows no friend" {
  tab = open_muted()
  text = each(`{"letters":{"shepherds-hey":"HH"}}`, "nonsense")
  tab.store(:session, "dancers-a-beat-behind.friends", text)
  tab.reload()
  expect friend(tab) == ""
  tab.visit(eight)
  tab.reload()
  expect friend(tab) == "Your friend took 8 calls."
}

test "with storage full, a friend's dance stays while the page is open" {
  tab = open_muted()
  tab.set_storage_full(true)
  tab.visit(eight)
  tab.click("Try it yourself")
  expect friend(tab) == "Your friend took 8 calls."
}
