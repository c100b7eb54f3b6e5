// Going from dance to dance, by the list under "Dances" and by "Next dance".
import test_tabs { css, wait }
import ./helpers/acting { call_out, choose, follow, link_to, open_muted }
import ./helpers/reading { dancers, marks, tally, title }
import ./rules/answers { hey, made, shortest }

with test_tabs

test "the whole programme can be danced at par, one piece after another" {
  set_time_limit(120s)
  tab = open_muted()
  for i, answer in shortest {
    expect tab.is_visible("Dance {i + 1} of 12") and tab.is_disabled("Undo")
    call_out(tab, answer)
    expect dancers(tab) == marks(tab) and tab.is_visible("Perfect. It can’t be done in fewer.")
    expect tab.attribute(css(".verdict .rosette"), "aria-label") == "Gold rosette"
    wait(1s)
    tab.click(if i < 11 { "Next dance" } else { "Your rosettes" })
  }

  expect tab.is_visible("12 of 12 danced")
  expect tab.count(css(".programme [aria-label='Gold rosette']")) == 12
}

test "Next dance follows the order of the player's dances, and ends with them" {
  tab = open_muted()
  for (name, letters) in [("One", "HH"), ("Two", "LL")] {
    follow(tab, link_to(made(name, hey, letters)))
  }

  choose(tab, "One")
  call_out(tab, "HH")
  wait(1s)
  tab.click("Next dance")
  expect title(tab) == "Two" and tally(tab) == "0 calls, par 2"
  call_out(tab, "LL")
  expect tab.is_visible("Your rosettes") and not tab.is_visible("Next dance")
}

test "looking at the programme doesn't disturb a dance" {
  tab = open_muted()
  call_out(tab, "HH")
  tab.click("Dances")
  tab.press("up")
  tab.click("Shepherd’s Hey")
  expect tally(tab) == "2 calls, par 4"
}

test "a thumbnail shows its dance's obstacles" {
  tab = open_muted()
  tab.click("Dances")
  expect tab.count(css("[data-piece=shepherds-hey] [data-prop]")) == 0
  expect tab.count(css("[data-piece=maid-of-the-mill] [data-prop=maypole]")) == 1
  expect tab.count(css("[data-piece=rigs-o-marlow] [data-prop=barrel]")) == 2
  for place in ["150 126", "350 210"] {
    sheep = "[data-prop=sheep][transform^='translate({place})']"
    expect tab.count(css("[data-piece=bean-setting] {sheep}")) == 1
  }
}
