// A link that's damaged, unfinished or against the rules is refused, and changes nothing.
import test_tabs
import ./helpers/acting {
  begin_draft, call_out, choose, copied_link, follow, keep_as, link_to, open_muted,
}
import ./helpers/reading { all_saved, tally, title, toasts, your_dances }
import ./rules/answers { hey, made, rhyz }
import ./rules/green { Obstacle, Spot }
import ./rules/puzzle { Puzzle }

with test_tabs

const damaged = "That link is damaged. Ask for it to be sent again."
const unfinished = "That link doesn’t hold a finished dance."

test "a broken link says so, and leaves the page playable" {
  tab = open_muted(
    each(
      "/?dance=polka&calls=H",
      "/?dance=trunkles&calls=HH",
      "/?dance=trunkles&calls=é",
      "/?dance=trunkles",
    )
  )
  expect tab.is_visible(unfinished)
  call_out(tab, "H")
  expect tally(tab) == "1 call, par 4"
}

fn bad_links() -> List<(Text, Text)> {
  var on_sheep = copy rhyz, wide = copy rhyz, shut_in = copy rhyz
  on_sheep.start.poses[1].spot = Spot { x: 1, y: 1 }
  wide.start.green.width = 7
  for spot in [Spot { x: 0, y: 1 }, Spot { x: 1, y: 2 }] {
    shut_in.start.green.obstacles.push(Obstacle { spot, prop: :barrel })
  }

  against_rules = "That link’s dance breaks the rules for making one."
  [
    (link_to(on_sheep), against_rules),
    (link_to(wide), against_rules),
    (link_to(shut_in), "That dance can’t be finished in 1 to 9 calls."),
    ("{link_to(rhyz)}&calls=HLH", unfinished),
    ("{link_to(rhyz)}&calls=", unfinished),
    (link_to(Puzzle { ..rhyz, title: "x".repeat(41) }), against_rules),
    (link_to(Puzzle { ..rhyz, title: " " }), against_rules),
    (link_to(Puzzle { ..rhyz, marks: rhyz.start.poses }), against_rules),
    (link_to(rhyz)[..90], damaged),
    ("/?puzzle=", damaged),
  ]
}

test "a bad link is refused with a sentence, and changes nothing" {
  set_time_limit(120s)
  tab = open_muted()
  follow(tab, link_to(made("Mine", hey, "HH")))
  call_out(tab, "HH")
  tab.press("r")
  call_out(tab, "L")
  before = all_saved(tab)
  for (address, reason) in bad_links() {
    follow(tab, address)
    expect toasts(tab) == reason and all_saved(tab) == before
    expect title(tab) == "Mine" and tally(tab) == "1 call, par 2"
  }

  expect your_dances(tab) == ["Mine: Par 2 · best 2"]
}

fn link_from_gardens(letters: Str) -> Text {
  tab = open_muted(browser: "caller")
  choose(tab, "Country Gardens")
  call_out(tab, letters)
  copied_link(tab)
}

fn link_from_own_dance(letters: Str) -> Text {
  tab = open_muted(browser: "caller")
  begin_draft(tab, letters)
  keep_as(tab, "Mine")
  call_out(tab, letters)
  copied_link(tab)
}

test "a link that has lost a call is refused, and an older link with those calls opens" {
  set_time_limit(120s)
  whole = link_from_gardens("BHLHL")
  tab = open_muted(whole)
  expect tab.is_visible("A friend danced this in 5 calls")
  follow(tab, whole.replace("=BHLHL", "=HLHL"))
  expect toasts(tab) == damaged and tab.is_visible("Your friend took 5 calls.")
  follow(tab, "/?dance=country-gardens&calls=HLHL")
  expect tab.is_visible("A friend danced this in 4 calls")
}

test "a link to one's own dance that has lost a call adds nothing" {
  set_time_limit(120s)
  whole = link_from_own_dance("HBHHHRL")
  (second, third) = (open_muted(browser: "second"), open_muted(browser: "third"))
  follow(second, whole)
  expect second.is_visible("A friend danced this in 7 calls")
  expect your_dances(second) == ["Mine: Par 5"]
  follow(third, whole.replace("=HBHHHRL", "=BHHHRL"))
  expect toasts(third) == damaged and your_dances(third) == []
  expect title(third) == "Shepherd’s Hey"
}

// Returns all that the calls become if one is lost, added or changed, or if they're cut short.
fn slips_in(letters: Str) -> Set<Text> {
  var slips = Set<Text>()
  for at in 0..=letters.size {
    (before, from) = (letters[..at], letters[at..])
    after = letters[min(at + 1, letters.size)..]
    for slip in ["{before}", before + after] { slips.add(slip) }
    for other in ["H", "B", "L", "R"] {
      for slip in [before + other + from, before + other + after] { slips.add(slip) }
    }
  }

  _ = slips.swap_remove(letters)
  slips
}

test "whatever slip a copied link's calls have, it's refused and changes nothing" {
  set_time_limit(180s)
  (is_own, letters) = each((false, "BHLHL"), (true, "HBHHHRL"))
  whole = if is_own { link_from_own_dance(letters) } else { link_from_gardens(letters) }
  tab = open_muted("/?dance=country-gardens&calls=HLHL")
  before = all_saved(tab)
  for slip in slips_in(letters) {
    follow(tab, whole.replace("calls={letters}", "calls={slip}"))
    expect toasts(tab).starts_with("That link") and all_saved(tab) == before
  }

  follow(tab, whole.replace("&calls={letters}", ""))
  expect toasts(tab).starts_with("That link") and all_saved(tab) == before
  follow(tab, whole)
  expect tab.is_visible("A friend danced this in {letters.size} calls")
}

test "an empty check is damage, and a good check doesn't make calls finish another dance" {
  (query, reason) = each(
    ("dance=country-gardens&check=&calls=BHLHL", damaged),
    ("dance=trunkles&check=5.2231054580&calls=BHLHL", unfinished),
  )
  tab = open_muted("/?{query}")
  expect toasts(tab) == reason and title(tab) == "Shepherd’s Hey"
}
