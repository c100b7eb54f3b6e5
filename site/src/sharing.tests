// Copying a link, and following one. Those that are refused are in refused_links.tests.
import test_tabs { open_tab }
import ./helpers/acting { call_out, copied_link, open_at, open_muted }
import ./helpers/reading { dancers, line, marks }

with test_tabs

test "a finished dance can be copied as a link" {
  tab = open_muted()
  call_out(tab, "LRHHHR")
  expect copied_link(tab) == "/?dance=shepherds-hey&check=6.375893600&calls=LRHHHR"
}

test "a copied link names the site, and has nothing left over from the player's own address" {
  tab = open_muted(each("/", "/?from=newsletter", "/#top"))
  call_out(tab, "HHHR")
  expect copied_link(tab) == "/?dance=shepherds-hey&check=4.3165161059&calls=HHHR"
}

test "a copied link gives a friend the same piece, and every step of it" {
  (title, letters) =
    each(("Shepherd’s Hey", "LLBLLLLRLRRHHR"), ("Bonny Green Garters", "HLRHLLLHR"))
  tab = open_at(title)
  call_out(tab, letters)
  friend = open_tab(copied_link(tab), browser: "friend")
  expect friend.is_visible(title)
    and friend.is_visible("A friend danced this in {letters.size} calls")
  friend.type("Beat", "{letters.size}")
  expect dancers(friend) == marks(tab)
  for name in ["ada", "ben", "col"] { expect line(friend, name) == line(tab, name) }
}

test "a link's parts may come in any order and among others, and calls after the finish are ignored" {
  (query, count) = each(
    ("dance=country-gardens&check=5.2231054580&calls=BHLHL&from=chat", 5),
    ("calls=BHLHL&check=5.2231054580&dance=country-gardens", 5),
    ("dance=shepherds-hey&calls=HHHRLL", 4),
  )
  expect open_muted("/?{query}").is_visible("A friend danced this in {count} calls")
}
