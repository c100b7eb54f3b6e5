import test_tabs { BrowserTab, becomes_true, css, role, wait }
import ./helpers/acting { call_out, choose, click_at, open_muted, press_all }
import ./helpers/reading {
  commentary, dancers, marks, name_tags, ribbon, roster, tally, thought, thoughts,
}

with test_tabs

test "the first dance is drawn with its marks" {
  tab = open_muted()
  expect tab.is_visible("Shepherd’s Hey") and tab.is_visible("Dance 1 of 12")
  expect dancers(tab) == "1,4> 3,1v 2,3v"
  expect marks(tab) == "4,4v 3,4v 2,4v"
  expect tally(tab) == "0 calls, par 4"
}

test "each dancer gets to a call in their own time" {
  tab = open_muted()
  call_out(tab, "H")
  expect dancers(tab) == "2,4> 3,1v 2,3v"
  call_out(tab, "R")
  expect dancers(tab) == "2,4v 3,2v 2,3v"
  call_out(tab, "L")
  expect dancers(tab) == "2,4> 3,2< 2,3v"
  call_out(tab, "B")
  expect dancers(tab) == "1,4> 3,2v 2,4v"
  expect tally(tab) == "4 calls, par 4"
}

test "after a clash with Ada, Old Col obeys at once" {
  tab = open_muted()
  call_out(tab, "HLR")
  expect dancers(tab) == "2,4> 3,2> 2,3<"
}

test "the ribbon, the roster and the bubbles agree on what each dancer does next" {
  tab = open_muted()
  expect ribbon(tab) == ["wait C", "wait", "wait B", "next A"]
  expect roster(tab) == ["in time: Your next call", "1 behind: Waits", "3 behind: Waits"]
  expect ["ada", "ben", "col"].map(name => thought(tab, name)) == ["none", "wait", "wait"]
  call_out(tab, "RLHB")
  expect ribbon(tab) == ["right", "left C", "hop", "back B", "next A"]
  expect tab.texts(css(".ribbon .tile small")) == ["4", "3", "2", "1"]
  expect roster(tab) == ["in time: Your next call", "1 behind: Hop back", "3 behind: Turn left"]
  expect ["ada", "ben", "col"].map(name => thought(tab, name)) == ["none", "back", "left"]
  expect tab.texts(css(".ribbon li > small")) == ["in time", "1 behind", "", "3 behind", ""]
  expect tab.texts(css(".name-tag")) == ["B −1", "C −3", "A"]
}

test "a clash moves Old Col up the ribbon" {
  tab = open_muted()
  call_out(tab, "HL")
  expect ribbon(tab) == ["hop", "left B", "next AC"]
  expect roster(tab)[2] == "in time: Your next call"
}

test "only a dancer who faces the right way on their mark is counted" {
  tab = open_muted()
  call_out(tab, "HHH")
  expect dancers(tab) == "4,4> 3,3v 2,3v" and tab.is_visible("0 of 3 in formation")
  call_out(tab, "L")
  expect tab.is_visible("2 of 3 in formation") and tab.count(css(".mark.met")) == 2
  expect tab.count(css(".mark.covered[data-who=ada]")) == 1
  expect tab.is_visible(role(:img, "Ben is in formation"))
    and not tab.is_visible(role(:img, "Ada is in formation"))
  expect tab.texts(css(".roster .sr-only"))[0]
    == "Stands at column 4, row 4, facing north. The mark is at column 4, row 4, facing south."
}

test "a clash is pointed out once for the pair" {
  tab = open_muted()
  call_out(tab, "HL")
  expect commentary(tab) == "Ada and Old Col clash sticks, and are in time."
  expect tab.texts(css(".burst")) == ["Clack!"]
}

test "a bump is pointed out, and moves the dancer down the ribbon" {
  tab = open_muted()
  call_out(tab, "LHRH")
  expect commentary(tab) == "Ada bumps, and loses a count."
  expect tab.texts(css(".burst")) == ["Oof!"]
  expect dancers(tab) == "1,3> 4,1v 2,3>"
  expect ribbon(tab) == ["left", "hop C", "right", "hop AB", "next"]
}

// From the fourth beat, Ada's hop back and Old Col's hop are both for the other's spot.
test "a long lag is shown in full, and points to the same call wherever it's shown" {
  tab = open_muted()
  call_out(tab, "HRBLRLRLRL")
  expect dancers(tab) == "2,4v 4,2< 2,3v"
  expect name_tags(tab) == ["A −8", "B −1", "C −10"]
  expect roster(tab) == ["8 behind: Hop back", "1 behind: Turn left", "10 behind: Hop"]
  expect thoughts(tab) == ["back", "left", "hop"]
  expect ribbon(tab) == [
    "hop C", "right", "back A", "left", "right", "left", "right", "left", "right", "left B", "next",
  ]
  expect tab.texts(css(".ribbon li[data-lag='8'] small")) == ["3", "8 behind"]
  expect tab.texts(css(".ribbon li[data-lag='10'] small")) == ["1", "10 behind"]
}

test "a lag has no limit" {
  set_time_limit(120s)
  tab = open_muted()
  call_out(tab, "HRB" + "LR".repeat(60))
  expect name_tags(tab) == ["A −121", "B −1", "C −123"]
  expect roster(tab) == ["121 behind: Hop back", "1 behind: Turn right", "123 behind: Hop"]
  expect thoughts(tab) == ["back", "right", "hop"]
  columns = ribbon(tab)
  expect columns.size == 124 and columns[..4] == ["hop C", "right", "back A", "left"]
}

test "Undo takes back a call, and the lag that it cost" {
  tab = open_muted()
  expect tab.is_disabled("Undo") and tab.is_disabled("Start again")
  call_out(tab, "LHRH")
  tab.click("Undo")
  expect ribbon(tab) == ["left C", "hop", "right B", "next A"]
  expect tally(tab) == "3 calls, par 4" and tab.count(css(".burst")) == 0
}

test "starting again by mistake can be undone" {
  tab = open_muted()
  call_out(tab, "HH")
  tab.click("Start again")
  tab.press("r")
  expect dancers(tab) == "1,4> 3,1v 2,3v"
  tab.click("Undo")
  expect dancers(tab) == "3,4> 3,2v 2,3v"
}

test "the keyboard calls, undoes and redoes" {
  tab = open_muted()
  press_all(tab, "right left up down")
  expect ribbon(tab) == ["right", "left C", "hop", "back B", "next A"]
  press_all(tab, "z z y")
  expect ribbon(tab) == ["right C", "left", "hop B", "next A"]
}

test "resting on a call previews it for everyone, and makes no call" {
  tab = open_muted()
  call_out(tab, "LHR")
  tab.hover("Hop")
  expect ["bumps", "turns_right", "turns_left"].all(
    kind => tab.count(css(".preview[data-motion={kind}]")) == 1
  )
  expect tab.attribute(css(".preview[data-motion=bumps]"), "transform")
    == "translate(50 210) scale(1 0.8) rotate(90)"
  expect tally(tab) == "3 calls, par 4"
  tab.hover("Undo")
  expect tab.count(css(".preview")) == 0
}

test "a preview doesn't outlast the buttons, however the dance is finished" {
  tab = open_muted()
  call_out(tab, "HHHR")
  tab.press("z")
  tab.hover("Hop")
  expect tab.count(css(".preview")) == 3
  tab.press(each("right", "y"))
  wait(1s)
  tab.click("Next dance")
  expect tab.count(css(".preview")) == 0
}

test "a hint makes no call, and lasts until the dance changes" {
  tab = open_muted()
  tab.click("Hint")
  expect commentary(tab) == "Try “Hop”. It leads to a finish on call 4."
  expect tally(tab) == "0 calls, par 4"
  call_out(tab, "H")
  expect commentary(tab) == "Ben and Old Col wait. Ada hops."
  call_out(tab, "HHH")
  tab.press("h")
  expect commentary(tab) == "Undo 1 call to get back on course for par."
  tab.click("Undo")
  expect commentary(tab) == "Old Col waits. Ada and Ben hop."
}

test "the rules can be read in the middle of a dance" {
  tab = open_muted()
  call_out(tab, "H")
  tab.click("How to play")
  expect tab.is_visible("A bump costs a count")
  tab.press("r")
  tab.press("escape")
  expect not tab.is_visible("A bump costs a count") and tally(tab) == "1 call, par 4"
  tab.press("up")
  expect tally(tab) == "2 calls, par 4"
}

test "the usual undo keys work, and a key that's held down makes one call" {
  tab = open_muted()
  tab.key_down("up")
  for _ in 0..3 { tab.key_repeat("up") }
  tab.key_up("up")
  expect tally(tab) == "1 call, par 4"
  tab.press("ctrl+z")
  expect tally(tab) == "0 calls, par 4"
  tab.press("ctrl+shift+z")
  expect tally(tab) == "1 call, par 4"
}

test "the page survives being used at random" {
  set_time_limit(120s)
  tab = open_muted()
  tab.run_random_steps(120)
}

test "a long muddle with a full side still fits a phone" {
  tab = open_muted()
  tab.resize(360, 700)
  choose(tab, "Bonny Green Garters")
  call_out(tab, "HHLHHRHHBLHH")
  expect not tab.overflows_horizontally(css("html"))
}

test "on a phone, a dancer who is far behind can be scrolled to, and is under their call" {
  tab = open_muted()
  tab.resize(360, 700)
  call_out(tab, "HRBLRLRLRL")
  (token, tile) = (css(".ribbon [aria-label='Old Col']"), css(".ribbon li[data-lag='10'] .tile"))
  expect tab.bounding_box(token).x < 0.0
  tab.scroll_by(css(".ribbon ol"), -1000.0, 0.0)
  (dancer, call) = (tab.bounding_box(token), tab.bounding_box(tile))
  expect 0.0 <= call.x <= dancer.x and dancer.x + dancer.width <= call.x + call.width <= 360.0
  expect dancer.y >= call.y + call.height
}

test "a dancer is drawn facing their way, and is animated along the way that they came" {
  tab = open_muted()
  call_out(tab, "H")
  expect tab.attribute(css("[data-who=ada] [data-facing]"), "data-facing") == "east"
  expect tab.attribute(css("[data-who=ben] [data-facing]"), "data-facing") == "south"
  style = tab.attribute(css(".performer.hops[data-who=ada]"), "style") else ""
  expect style.contains("--dx: 100px") and style.contains("--dy: 0px")
}

test "a hop back against the edge is previewed behind the dancer" {
  tab = open_muted()
  tab.hover("Hop back")
  expect tab.attribute(css(".preview[data-motion=hops_in_place]"), "transform")
    == "translate(50 294) scale(1 0.8) rotate(270)"
}

test "the keyboard can scroll the ribbon to a dancer who is far behind, and makes no call" {
  tab = open_muted()
  call_out(tab, "HRB" + "LR".repeat(5))
  token = css(".ribbon [aria-label='Old Col']")
  edge = tab.bounding_box(css(".ribbon ol")).x
  expect tab.bounding_box(token).x < edge
  for _ in 0..8 { tab.press_in(css(".ribbon ol"), "left") }
  expect tally(tab) == "13 calls, par 4"
  expect becomes_true(2s, () => tab.bounding_box(token).x >= edge)
}

// Returns how far across the focused element's contents are, once any scrolling has come to rest.
fn scrolled_to(tab: BrowserTab) -> F64 {
  wait(500ms)
  tab.bounding_box(css(":focus > :first-child")).x
}

test "the arrow keys scroll whatever has the focus and is too wide, and leave the dance alone" {
  set_time_limit(120s)
  (letters, wide_count) = each(("LRLRLLBLLLLRLRRHH", 1), ("LRLRLLBLLLLRLRRHHR", 2))
  tab = open_muted()
  tab.resize(each(360, 1280), 800)
  call_out(tab, letters)

  // A performance that's still going would move the ribbon by itself.
  wait(20s)
  before = tally(tab)
  var found = Set<Text>()
  tab.focus("Dances")
  for _ in 0..12 {
    tab.press("tab")
    if tab.count(css(":focus")) == 0 or not tab.overflows_horizontally(css(":focus")) { continue }
    found.add(tab.name_of(css(":focus")))
    var places = Set<Int>()
    for key in ["left", "right", "left"] {
      tab.press(key)
      places.add(scrolled_to(tab).to_int_clamped(-9999, 9999))
      expect tally(tab) == before
    }

    expect places.size > 1
  }

  expect found.size == wide_count
}

test "after a click on the ribbon, the arrow keys still call" {
  tab = open_muted()
  click_at(tab, css(".ribbon .tile.next"), 5.0, 5.0)
  press_all(tab, "left right")
  expect tally(tab) == "2 calls, par 4"
}

test "a mark that someone stands on has a tag with its initial and facing" {
  tab = open_muted()
  expect tab.count(css(".mark-tag")) == 0
  call_out(tab, "HHHL")
  expect tab.texts(css(".mark-tag.covered")) == ["A"]
  expect tab.texts(css(".mark-tag.met")) == ["B", "C"]

  // Ada faces north on her mark, which points south.
  expect tab.attribute(css(".mark-tag[data-who=ada] path"), "transform")
    == "translate(12 0) rotate(180)"
}

test "on a phone, the tag of a mark that's stood on is in front of the dancer, and can be read" {
  tab = open_muted()
  tab.resize(390, 800)
  call_out(tab, "HRB" + "L".repeat(9))
  tag = ".mark-tag[data-who=col]"
  expect dancers(tab).starts_with("2,4v") and tab.texts(css(tag)) == ["C"]
  expect tab.attribute(css("{tag} path"), "transform") == "translate(12 0) rotate(180)"
  expect tab.count(css(".performer ~ {tag}")) == 1 and tab.count(css("{tag} ~ .performer")) == 0
  expect tab.bounding_box(css("{tag} text")).height >= 14.0
  expect tab.bounding_box(css("{tag} path")).height >= 10.0
}

fn at_edge(tab: BrowserTab, edge: Str) -> List<Text> {
  wait(500ms)
  tab.texts(css(".ribbon .edge.{edge} p"))
}

test "dancers who are scrolled off the ribbon show at that edge, with their lags" {
  tab = open_muted()
  tab.resize(390, 800)
  call_out(tab, "HRB" + "L".repeat(9))
  expect at_edge(tab, "left") == ["A 10 behind", "C 12 behind"] and at_edge(tab, "right") == []
  expect tab.texts(css(".ribbon li[data-lag='1'] :is(small, .token)")) == ["12", "B", "1 behind"]
  (list, ben) = (tab.bounding_box(css(".edge")), tab.bounding_box(css("li[data-lag='1']")))
  expect 0.0 <= list.x and list.x + list.width <= ben.x and ben.x + ben.width <= 390.0

  tab.scroll_by(css(".ribbon ol"), -1000.0, 0.0)
  expect at_edge(tab, "left") == [] and at_edge(tab, "right") == ["B 1 behind"]
  tab.scroll_by(css(".ribbon ol"), 1000.0, 0.0)
  tab.resize(1440, 800)
  expect at_edge(tab, "left") == [] and at_edge(tab, "right") == []
}

test "a side that's hardly behind shows at the right edge, once the ribbon is scrolled back" {
  tab = open_muted()
  tab.resize(320, 700)
  call_out(tab, "L".repeat(12))
  expect at_edge(tab, "left") == [] and at_edge(tab, "right") == []
  expect tab.bounding_box(css("li[data-lag='3']")).x >= tab.bounding_box(css(".ribbon ol")).x
  tab.scroll_by(css(".ribbon ol"), -1000.0, 0.0)
  expect at_edge(tab, "right") == ["A in time", "B 1 behind", "C 3 behind"]
}
