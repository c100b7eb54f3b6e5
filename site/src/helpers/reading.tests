// Helpers that read back what the page draws and saves.
import test_tabs { BrowserTab, css }
import ../rules/calls { Call }
import ./acting { spot }

pub fn title(tab: BrowserTab) -> Text { tab.texts(css(".heading h2")).join("") }

// Leaves out the button that dismisses each.
pub fn toasts(tab: BrowserTab) -> Text { tab.texts(css(".toast")).join(" ").replace(" ×", "") }

// Returns what a dance's card under "Dances" says, such as "Par 4 · best 4".
pub fn card(tab: BrowserTab, id: Str) -> Text {
  tab.click("Dances")
  text = tab.texts(css("[data-piece={id}] small")).join("")
  tab.click("Close")
  text
}

// Returns the cards under "Your dances", such as "Twins: Par 4 · best 4".
pub fn your_dances(tab: BrowserTab) -> List<Text> {
  tab.click("Dances")
  (titles, pars) = (tab.texts(css(".own strong")), tab.texts(css(".own small")))
  tab.click("Close")
  List.filled_by(titles.size, i => "{titles[i]}: {pars[i]}")
}

// The page's tests count columns and rows from 1 at the top left, as a player does. This is in the
// picture's own units, in which a spot is 100 by 84 and the green begins at 0, 0.
pub fn middle_of(column: Int, row: Int) -> (Int, Int) { (column * 100 - 50, row * 84 - 42) }

// Returns a drawn pose as its column, its row and an arrow, such as "3,1v".
fn drawn_pose(tab: BrowserTab, group: Str, pointer: Str) -> Text {
  place = tab.attribute(css(group), "transform") else ""
  turn = tab.attribute(css("{group} {pointer}"), "transform") else ""
  arrow = [("(0)", "^"), ("(90)", ">"), ("(180)", "v"), ("(270)", "<")].first_where(
    ((angle, _)) => turn.contains("rotate{angle}")
  )
  for column in 1..=6 {
    for row in 1..=5 {
      (x, y) = middle_of(column, row)
      if place == "translate({x} {y})" { return "{column},{row}{arrow?.1 else "?"}" }
    }
  }

  "nowhere"
}

pub const names: List<Text> = ["ada", "ben", "col", "dot", "eli", "fay"]

fn drawn_poses(tab: BrowserTab, kind: Str, pointer: Str) -> Text {
  names[..tab.count(css(kind))]
    .map(name => drawn_pose(tab, "{kind}[data-who={name}]", pointer))
    .join(" ")
}

pub fn dancers(tab: BrowserTab) -> Text { drawn_poses(tab, ".performer", ".facing") }

pub fn marks(tab: BrowserTab) -> Text { drawn_poses(tab, ".mark", ".outline") }

// Returns what's on each spot of the green, row by row, as in "Ada, facing south".
pub fn contents(tab: BrowserTab, width: Size, depth: Size) -> List<Text> {
  List.filled_by(width * depth, at => {
    "{tab.name_of(spot(at % width + 1, at / width + 1)).cut_text(": ").1 else ""}"
  })
}

// Returns the call that a player would take an arrow for, by where its tip is drawn. That's the
// end of the first straight stroke of its head.
pub fn arrow(tab: BrowserTab, path: Str) -> Text {
  outline = tab.attribute(css(path), "d") else ""
  tip = outline.split('L').list().get(1) else return "no arrow"
  match tip.words().list() {
    ["0", y] => if y.starts_with("-") { "hop" } else { "back" }
    [x, _] => if x.starts_with("-") { "left" } else { "right" }
    else => "no arrow"
  }
}

pub fn tally(tab: BrowserTab) -> Text { tab.texts(css(".tally > *")).join(", ") }

pub fn roster(tab: BrowserTab) -> List<Text> {
  (lags, cues) = (tab.texts(css(".roster .lag")), tab.texts(css(".roster .cue")))
  List.filled_by(lags.size, i => "{lags[i]}: {cues[i]}")
}

// Returns the ribbon from left to right, with the initials of those who stand under each tile.
pub fn ribbon(tab: BrowserTab) -> List<Text> {
  List
    .filled_by(tab.count(css(".ribbon li")), lag => {
      column = ".ribbon li[data-lag='{lag}']"
      tile = if tab.count(css("{column} [data-call]")) == 0 {
        tab.texts(css("{column} .tile"))[0]
      } else {
        arrow(tab, "{column} [data-call]")
      }

      initials = tab.texts(css("{column} .token")).join("")
      if initials.is_empty() { tile } else { "{tile} {initials}" }
    })
    .reversed()
}

// Returns the ribbon's calls from left to right, as in "HHL". One whose arrow, name and number
// don't agree is a "?".
pub fn letters_called(tab: BrowserTab) -> Text {
  count = tab.count(css(".ribbon .called"))
  var letters = ""
  for number in 1..=count {
    tile = ".ribbon li[data-lag='{count + 1 - number}'] .called"
    (name, drawn) = (tab.name_of(css(tile)), arrow(tab, "{tile} [data-call]"))
    call = Call.all.first_where(it => name == "Call {number}: {it.label}" and drawn == it.name)
    letters.add(call?.letter else "?")
  }

  letters
}

pub fn thought(tab: BrowserTab, name: Str) -> Text {
  bubble = ".performer[data-who={name}] .thought"
  if tab.count(css(bubble)) == 0 { return "none" }
  if tab.count(css("{bubble} .waiting")) == 1 { return "wait" }
  arrow(tab, "{bubble} [data-call]")
}

// Returns the bubbles and the name tags in the side's order, and not in the order they're drawn.
pub fn thoughts(tab: BrowserTab) -> List<Text> { side(tab).map(name => thought(tab, name)) }

pub fn name_tags(tab: BrowserTab) -> List<Text> {
  side(tab).flat_map(name => tab.texts(css(".performer[data-who={name}] .name-tag")))
}

fn side(tab: BrowserTab) -> List<Text> { names[..tab.count(css(".performer"))] }

// Returns what the preview shows each dancer doing, in the side's order, or "" if there's none.
pub fn preview(tab: BrowserTab) -> Text {
  if tab.count(css(".preview")) == 0 { return "" }
  side(tab)
    .map(name => {
      place = tab.attribute(css(".performer[data-who={name}]"), "transform") else ""
      tab.attribute(css(".preview[transform^='{place}']"), "data-motion") else "nothing"
    })
    .join(" ")
}

pub fn commentary(tab: BrowserTab) -> Text { tab.texts(css(".commentary")).join(" ") }

// Returns a dancer's line of the score, with ! for a bump and * for a clash.
pub fn line(tab: BrowserTab, name: Str) -> Text {
  List
    .filled_by(tab.count(css("[data-beat]")), i => {
      note = "[data-beat='{i + 1}'] [data-who={name}]"
      call = if tab.count(css("{note} .rest")) == 1 {
        "-"
      } else {
        arrow(tab, "{note} [data-call]")
      }

      call
        + "!".repeat(tab.count(css("{note} .bump")))
        + "*".repeat(tab.count(css("{note} .clash")))
    })
    .join(" ")
}

pub fn all_saved(tab: BrowserTab) -> List<Text?> {
  tab.stored_keys(:local).map(key => tab.stored(:local, key))
    + tab.stored_keys(:session).map(key => tab.stored(:session, key))
}
