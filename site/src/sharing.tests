import test_tabs { css, open_tab, wait }
import ./helpers/acting { call_out, copied_link, open_at, open_muted }
import ./helpers/reading { card, dancers, line, marks, tally }

with test_tabs

test "a finished dance can be copied as a link" {
  tab = open_muted()
  call_out(tab, "LRHHHR")
  expect copied_link(tab) == "/?dance=shepherds-hey&check=6.375893600&calls=LRHHHR"
}

test "a copied link names the site, and has nothing left over from the player's own address" {
  tab = open_muted(each("/", "/?from=newsletter", "/#top"))
  call_out(tab, "HHHR")
  expect copied_link(tab) == "/?dance=shepherds-hey&check=4.3165161059&calls=HHHR"
}

test "a copied link gives a friend the same piece, and every step of it" {
  (title, letters) =
    each(("Shepherd’s Hey", "LLBLLLLRLRRHHR"), ("Bonny Green Garters", "HLRHLLLHR"))
  tab = open_at(title)
  call_out(tab, letters)
  friend = open_tab(copied_link(tab), browser: "friend")
  expect friend.is_visible(title)
    and friend.is_visible("A friend danced this in {letters.size} calls")
  friend.type("Beat", "{letters.size}")
  expect dancers(friend) == marks(tab)
  for name in ["ada", "ben", "col"] { expect line(friend, name) == line(tab, name) }
}

test "a friend's shorter dance doesn't replace the player's own best" {
  tab = open_muted()
  call_out(tab, "LRHHHR")
  tab.visit("/?dance=shepherds-hey&calls=HHHR")
  tab.click("Watch")
  wait(10s)
  expect tab.is_visible("Beat 4 of 4")
  expect card(tab, "shepherds-hey") == "Par 4 · best 6"
}

test "a friend's dance waits to be watched, and earns no rosette" {
  tab = open_muted("/?dance=country-gardens&calls=HLHL")
  wait(10s)
  expect tab.is_visible("A friend danced this in 4 calls") and dancers(tab) == "4,3^ 5,1< 2,1v"
  expect tab.count(css("[data-beat]")) == 0
  tab.click("Watch")
  wait(10s)
  expect dancers(tab) == "3,2v 4,2v 2,2v" and tab.count(css("[data-beat]")) == 4
  tab.click("Dances")
  expect tab.is_visible("0 of 12 danced")
}

test "trying a friend's dance starts it afresh, and a reload stays with the player" {
  tab = open_muted("/?dance=country-gardens&calls=HLHL")
  tab.click("Try it yourself")
  expect tally(tab) == "0 calls, par 4" and tab.is_disabled("Undo")
  call_out(tab, "HLHL")
  wait(1s)
  tab.click("Next dance")
  tab.reload()
  expect tab.is_visible("Dance 3 of 12")
}

test "a broken link says so, and leaves the page playable" {
  tab = open_muted(
    each(
      "/?dance=polka&calls=H",
      "/?dance=trunkles&calls=HH",
      "/?dance=trunkles&calls=é",
      "/?dance=trunkles",
    )
  )
  expect tab.is_visible("That link doesn’t hold a finished dance.")
  call_out(tab, "H")
  expect tally(tab) == "1 call, par 4"
}

test "a link's parts may come in any order and among others, and calls after the finish are ignored" {
  (query, count) = each(
    ("dance=country-gardens&check=5.2231054580&calls=BHLHL&from=chat", 5),
    ("calls=BHLHL&check=5.2231054580&dance=country-gardens", 5),
    ("dance=shepherds-hey&calls=HHHRLL", 4),
  )
  expect open_muted("/?{query}").is_visible("A friend danced this in {count} calls")
}
