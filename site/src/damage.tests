// A result link gives a friend exactly the calls that were made, or none.
import test_tabs
import ./helpers/acting { begin_draft, call_out, choose, copied_link, follow, keep_as, open_muted }
import ./helpers/reading { all_saved, title, toasts, your_dances }

with test_tabs

const damaged = "That link is damaged. Ask for it to be sent again."

fn link_from_gardens(letters: Str) -> Text {
  tab = open_muted(browser: "caller")
  choose(tab, "Country Gardens")
  call_out(tab, letters)
  copied_link(tab)
}

fn link_from_own_dance(letters: Str) -> Text {
  tab = open_muted(browser: "caller")
  begin_draft(tab, letters)
  keep_as(tab, "Mine")
  call_out(tab, letters)
  copied_link(tab)
}

test "a link that has lost a call is refused, and an older link with those calls opens" {
  set_time_limit(120s)
  whole = link_from_gardens("BHLHL")
  tab = open_muted(whole)
  expect tab.is_visible("A friend danced this in 5 calls")
  follow(tab, whole.replace("=BHLHL", "=HLHL"))
  expect toasts(tab) == damaged and tab.is_visible("Your friend took 5 calls.")
  follow(tab, "/?dance=country-gardens&calls=HLHL")
  expect tab.is_visible("A friend danced this in 4 calls")
}

test "a link to one's own dance that has lost a call adds nothing" {
  set_time_limit(120s)
  whole = link_from_own_dance("HBHHHRL")
  (second, third) = (open_muted(browser: "second"), open_muted(browser: "third"))
  follow(second, whole)
  expect second.is_visible("A friend danced this in 7 calls")
  expect your_dances(second) == ["Mine: Par 5"]
  follow(third, whole.replace("=HBHHHRL", "=BHHHRL"))
  expect toasts(third) == damaged and your_dances(third) == []
  expect title(third) == "Shepherd’s Hey"
}

// Returns all that the calls become if one is lost, added or changed, or if they're cut short.
fn slips_in(letters: Str) -> Set<Text> {
  var slips = Set<Text>()
  for at in 0..=letters.size {
    (before, from) = (letters[..at], letters[at..])
    after = letters[min(at + 1, letters.size)..]
    for slip in ["{before}", before + after] { slips.add(slip) }
    for other in ["H", "B", "L", "R"] {
      for slip in [before + other + from, before + other + after] { slips.add(slip) }
    }
  }

  _ = slips.swap_remove(letters)
  slips
}

test "whatever slip a copied link's calls have, it's refused and changes nothing" {
  set_time_limit(180s)
  (is_own, letters) = each((false, "BHLHL"), (true, "HBHHHRL"))
  whole = if is_own { link_from_own_dance(letters) } else { link_from_gardens(letters) }
  tab = open_muted("/?dance=country-gardens&calls=HLHL")
  before = all_saved(tab)
  for slip in slips_in(letters) {
    follow(tab, whole.replace("calls={letters}", "calls={slip}"))
    expect toasts(tab).starts_with("That link") and all_saved(tab) == before
  }

  follow(tab, whole.replace("&calls={letters}", ""))
  expect toasts(tab).starts_with("That link") and all_saved(tab) == before
  follow(tab, whole)
  expect tab.is_visible("A friend danced this in {letters.size} calls")
}

test "an empty check is damage, and a good check doesn't make calls finish another dance" {
  (query, reason) = each(
    ("dance=country-gardens&check=&calls=BHLHL", damaged),
    ("dance=trunkles&check=5.2231054580&calls=BHLHL", "That link doesn’t hold a finished dance."),
  )
  tab = open_muted("/?{query}")
  expect toasts(tab) == reason and title(tab) == "Shepherd’s Hey"
}
