// Which dance the page shows after a reload, in a new tab, and after Back or Forward.
import random
import test_tabs { BrowserTab, css, wait }
import ./helpers/acting {
  begin_draft, call_out, choose, follow, halfway_to_gold, link_to, open_at, open_muted,
}
import ./helpers/reading { dancers, letters_called, tally, title }
import ./rules/answers { hey, made }

with test_tabs

test "the page comes back to the piece that was chosen last" {
  tab = open_at("Bean Setting")
  tab.reload()
  expect tab.is_visible("Dance 4 of 12") and dancers(tab) == "4,2v 5,3v 2,1>"
  expect tab.count(css(".obstacle")) == 2
  for place in ["150 126", "350 210"] {
    expect tab.count(css(".obstacle[transform='translate({place})']")) == 1
  }
}

test "a reload shows this tab's dance, and a new tab the one that was chosen last" {
  tab = open_muted("/?dance=trunkles&calls=HHLHHL")
  tab.reload()
  expect title(tab) == "Trunkles"
  tab.click("Watch your friend’s dance")
  tab.click("Watch")
  wait(10s)
  expect tab.is_visible("Beat 6 of 6") and tab.count(css(".rosette")) == 0
  tab.click("Dances")
  expect tab.is_visible("0 of 12 danced")
  tab.click("Shepherd’s Hey")
  call_out(tab, "HL")
  choose(open_muted(), "Trunkles")
  tab.reload()
  expect title(tab) == "Shepherd’s Hey" and letters_called(tab) == "HL"
  expect title(open_muted()) == "Trunkles"
}

test "a new tab opens at a friend's dance only once the player has tried it" {
  tab = open_at("Bean Setting")
  tab.visit("/?dance=trunkles&calls=HHLHHL")
  expect title(open_muted()) == "Bean Setting"
  tab.click("Try it yourself")
  expect title(open_muted()) == "Trunkles"
}

test "a dance that's started from watching its best is the one that a reload comes back to" {
  tab = halfway_to_gold()
  choose(tab, "Trunkles")
  choose(tab, "Watch your best Shepherd’s Hey")
  tab.press("r")
  call_out(tab, "H")
  tab.reload()
  expect tab.is_visible("Dance 1 of 12") and tally(tab) == "1 call, par 4"
}

test "trying a friend's dance starts it afresh, and a reload stays with the player" {
  tab = open_muted("/?dance=country-gardens&calls=HLHL")
  tab.click("Try it yourself")
  expect tally(tab) == "0 calls, par 4" and tab.is_disabled("Undo")
  call_out(tab, "HLHL")
  wait(1s)
  tab.click("Next dance")
  tab.reload()
  expect tab.is_visible("Dance 3 of 12")
}

test "a reload shows a dance that was sent, or Shepherd's Hey once that has been removed" {
  (tab, other) = (open_muted(), open_muted())
  follow(tab, "{link_to(made("One", hey, "HH"))}&calls=HH")
  choose(other, "Trunkles")
  tab.reload()
  expect title(tab) == "One" and tab.is_visible("Your friend took 2 calls.")
  tab.store(:local, "dancers-a-beat-behind.own", none, is_heard: false)
  tab.reload()
  expect title(tab) == "Shepherd’s Hey"
}

// Back and Forward bring a page out of the browser's cache, after another page of the same tab has
// had the tab's storage. A test tab has no such cache, so here each page has a test tab of its own,
// and they hand the storage over. test/back.py tries the real thing.
table Place | title: Str {
  hey       | "Shepherd’s Hey"
  gardens   | "Country Gardens"
  draft     | "Call the steps"
}

// What one page is at, under any draft.
data View { dance: Place = :hey, is_watching: Bool = false }

// One tab with two pages in its history, and the calls that the player has left in each place.
type Visit {
  pages: List<BrowserTab>,
  views: List<View> = [View {}, View {}],
  front: Int = 0,
  letters: List<Text> = ["", "", ""],
  is_drafting: Bool = false,
}

fn Visit.tab(self) -> BrowserTab { @pages[@front] }

fn Visit.place(self) -> Place {
  if @is_drafting { :draft } else { @views[@front].dance }
}

fn Visit.is_watching(self) -> Bool { not @is_drafting and @views[@front].is_watching }

fn Visit.turn_page(edit self) {
  left = @tab()
  @front = 1 - @front
  for key in left.stored_keys(:session) {
    @tab().store(:session, key, left.stored(:session, key))

    // A write to its key in :local has a slot look again, as it does when its page comes back.
    for text in [some("nudge"), none] { @tab().store(:local, key, text) }
  }
}

fn Visit.go_to(edit self, place: Place) {
  choose(@tab(), if place == :draft { "Back to your draft" } else { place.title })
  @is_drafting = place == :draft
  if place != :draft { @views[@front] = View { dance: place } }
}

fn Visit.follow_link(edit self) {
  follow(@tab(), "/?dance=country-gardens&calls=HLHL")
  @is_drafting = false
  @views[@front] = View { dance: :gardens, is_watching: true }
}

fn Visit.reload(edit self) {
  @tab().reload()
  @views[@front].is_watching = false
}

// Turns alone finish neither dance.
fn Visit.call(edit self, letter: Str) {
  at = Int(@place())
  if @is_watching() or @letters[at].size == 9 { return }
  call_out(@tab(), letter)
  @letters[at] += letter
}

fn Visit.undo(edit self) {
  at = Int(@place())
  if @is_watching() and @letters[at] != "" {
    @tab().click("Back to your dance")
    @views[@front].is_watching = false
  }

  @tab().press("z")
  @letters[at].truncate(max(0, @letters[at].size - 1))
}

fn Visit.check(self) {
  expect title(@tab()) == @place().title
  expect @tab().is_visible("A friend danced this in 4 calls") == @is_watching()
  if not @is_watching() { expect letters_called(@tab()) == @letters[Int(@place())] }
}

test "a dance that the other page didn't touch comes back as it was, with its result or its redo" {
  var visit = Visit { pages: [open_muted(), open_muted()] }
  has_undone = each(false, true)
  call_out(visit.tab(), "HHHR")
  if has_undone { visit.tab().press("z") }
  visit.turn_page()
  visit.go_to(:gardens)
  visit.call("L")
  visit.turn_page()
  if has_undone { visit.tab().press("y") }
  expect visit.tab().is_visible("Danced in 4 calls")
}

test "a page that comes back or reloads shows what it did, with the tab's calls to undo one by one" {
  set_time_limit(120s)
  var rng = random.new(each(0..8))
  var visit = Visit { pages: [open_muted(), open_muted()] }
  other_tab = open_muted()
  begin_draft(visit.tab())
  visit.go_to(:hey)
  for _ in 0..50 {
    match rng.below(20) {
      0..=3 => visit.turn_page()
      4..=6 => visit.undo()
      7 | 8 => visit.go_to(Place.all[rng.below(3)])
      9 => visit.follow_link()
      10..=12 => visit.reload()
      13 => choose(other_tab, ["Trunkles", "Country Gardens"][rng.below(2)])
      else => visit.call(["L", "R"][rng.below(2)])
    }

    visit.check()
  }

  for place in Place.all {
    visit.go_to(place)
    visit.check()
  }
}
