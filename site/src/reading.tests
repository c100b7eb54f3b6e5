// Helpers that play the page, and read back what it draws.
import test_tabs { BrowserTab, css }
import ./rules/answers { called }

pub fn call_out(tab: BrowserTab, letters: Str) {
  for call in called(letters) { tab.click(call.label) }
}

// Returns a drawn pose as its column, its row and an arrow, such as "2,0v".
fn drawn_pose(tab: BrowserTab, group: Str, pointer: Str) -> Text {
  place = tab.attribute(css(group), "transform") else ""
  turn = tab.attribute(css("{group} {pointer}"), "transform") else ""
  arrow = [("(0)", "^"), ("(90)", ">"), ("(180)", "v"), ("(270)", "<")].first_where(
    ((angle, _)) => turn.contains("rotate{angle}")
  )
  for x in 0..6 {
    for y in 0..5 {
      if place == "translate({x * 100 + 50} {y * 84 + 42})" { return "{x},{y}{arrow?.1 else "?"}" }
    }
  }

  "nowhere"
}

const names: List<Text> = ["ada", "ben", "col", "dot", "eli", "fay"]

fn drawn_poses(tab: BrowserTab, kind: Str, pointer: Str) -> Text {
  names[..tab.count(css(kind))]
    .map(name => drawn_pose(tab, "{kind}[data-who={name}]", pointer))
    .join(" ")
}

pub fn dancers(tab: BrowserTab) -> Text { drawn_poses(tab, ".performer", ".facing") }

pub fn marks(tab: BrowserTab) -> Text { drawn_poses(tab, ".mark", "path") }

pub fn tally(tab: BrowserTab) -> Text { tab.texts(css(".tally > *")).join(", ") }
