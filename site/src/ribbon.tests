// Where each dancer stands on the ribbon, and scrolling it. changing.tests presses its calls.
import test_tabs { BrowserTab, becomes_true, css, wait }
import ./helpers/acting { call_out, click_at, open_muted, press_all }
import ./helpers/reading { ribbon, roster, tally }

with test_tabs

test "a clash moves Old Col up the ribbon" {
  tab = open_muted()
  call_out(tab, "HL")
  expect ribbon(tab) == ["hop", "left B", "next AC"]
  expect roster(tab)[2] == "in time: Your next call"
}

test "on a phone, a dancer who is far behind can be scrolled to, and is under their call" {
  tab = open_muted()
  tab.resize(360, 700)
  call_out(tab, "HRBLRLRLRL")
  (token, tile) = (css(".ribbon [aria-label='Old Col']"), css(".ribbon li[data-lag='10'] .tile"))
  expect tab.bounding_box(token).x < 0.0
  tab.scroll_by(css(".ribbon ol"), -1000.0, 0.0)
  (dancer, call) = (tab.bounding_box(token), tab.bounding_box(tile))
  expect 0.0 <= call.x <= dancer.x and dancer.x + dancer.width <= call.x + call.width <= 360.0
  expect dancer.y >= call.y + call.height
}

test "the keyboard can scroll the ribbon to a dancer who is far behind, and makes no call" {
  tab = open_muted()
  call_out(tab, "HRB" + "LR".repeat(5))
  token = css(".ribbon [aria-label='Old Col']")
  edge = tab.bounding_box(css(".ribbon ol")).x
  expect tab.bounding_box(token).x < edge
  for _ in 0..8 { tab.press_in(css(".ribbon ol"), "left") }
  expect tally(tab) == "13 calls, par 4"
  expect becomes_true(2s, () => tab.bounding_box(token).x >= edge)
}

test "after a click on the ribbon, the arrow keys still call" {
  tab = open_muted()
  click_at(tab, css(".ribbon .tile.next"), 5.0, 5.0)
  press_all(tab, "left right")
  expect tally(tab) == "2 calls, par 4"
}

fn at_edge(tab: BrowserTab, edge: Str) -> List<Text> {
  wait(500ms)
  tab.texts(css(".ribbon .edge.{edge} p"))
}

test "dancers who are scrolled off the ribbon show at that edge, with their lags" {
  tab = open_muted()
  tab.resize(390, 800)
  call_out(tab, "HRB" + "L".repeat(9))
  expect at_edge(tab, "left") == ["A 10 behind", "C 12 behind"] and at_edge(tab, "right") == []
  expect tab.texts(css(".ribbon li[data-lag='1'] :is(small, .token)")) == ["12", "B", "1 behind"]
  (list, ben) = (tab.bounding_box(css(".edge")), tab.bounding_box(css("li[data-lag='1']")))
  expect 0.0 <= list.x and list.x + list.width <= ben.x and ben.x + ben.width <= 390.0

  tab.scroll_by(css(".ribbon ol"), -1000.0, 0.0)
  expect at_edge(tab, "left") == [] and at_edge(tab, "right") == ["B 1 behind"]
  tab.scroll_by(css(".ribbon ol"), 1000.0, 0.0)
  tab.resize(1440, 800)
  expect at_edge(tab, "left") == [] and at_edge(tab, "right") == []
}

test "a side that's hardly behind shows at the right edge, once the ribbon is scrolled back" {
  tab = open_muted()
  tab.resize(320, 700)
  call_out(tab, "L".repeat(12))
  expect at_edge(tab, "left") == [] and at_edge(tab, "right") == []
  expect tab.bounding_box(css("li[data-lag='3']")).x >= tab.bounding_box(css(".ribbon ol")).x
  tab.scroll_by(css(".ribbon ol"), -1000.0, 0.0)
  expect at_edge(tab, "right") == ["A in time", "B 1 behind", "C 3 behind"]
}
