// Helpers that compare all that the page shows with the plain model in rules/model.tests.
import test_tabs { BrowserTab, css }
import ../rules/model { Model, Place }
import ./reading { dancers, name_tags, ribbon, roster, thoughts }

pub const initials: List<Text> = ["A", "B", "C", "D", "E", "F"]

// What the ribbon and the roster say for each of the model's letters. "?" is the call to come.
pub table names_for(letter: Str) -> (Str, Str) {
  "H"  => ("hop", "Hop")
  "B"  => ("back", "Hop back")
  "L"  => ("left", "Turn left")
  "R"  => ("right", "Turn right")
  "?"  => ("next", "Your next call")
  else => ("wait", "Waits")
}

fn pointed_to(plain: Model, lag: Int) -> Text {
  at = plain.letters.size - lag
  if at < 0 { "-" } else { "{"{plain.letters}?"[at..at + 1]}" }
}

fn in_words(lag: Int) -> Text {
  if lag == 0 { "in time" } else { "{lag} behind" }
}

pub fn degrees(place: Place) -> Int {
  match (place.dx, place.dy) {
    (0, -1) => 0
    (1, 0) => 90
    (0, 1) => 180
    else => 270
  }
}

pub fn drawn(place: Place) -> Text {
  "{place.x + 1},{place.y + 1}{["^", ">", "v", "<"][degrees(place) / 90]}"
}

fn expected_ribbon(plain: Model) -> List<Text> {
  longest = (plain.side.map(walker => walker.lag) + [plain.letters.size]).max() else 0
  var columns = List.filled_by(longest + 1, lag => "{names_for(pointed_to(plain, lag)).0} ")
  if plain.is_over() { columns[0] = "end " }
  for i, walker in plain.side { columns[walker.lag] += initials[i] }
  columns.map(column => "{column.trim()}").reversed()
}

// The green and the ribbon are there both while a dance is called and while it's performed.
pub fn check_scene(tab: BrowserTab, plain: Model) {
  expect dancers(tab) == plain.side.map(walker => drawn(walker.place)).join(" ")
  expect ribbon(tab) == expected_ribbon(plain)
  for lag, label in tab.texts(css(".ribbon li > small")) {
    expect label == if plain.side.any(walker => walker.lag == lag) { in_words(lag) } else { "" }
  }

  expect name_tags(tab) == List.filled_by(plain.side.size, i => {
    if plain.side[i].lag == 0 { initials[i] } else { "{initials[i]} −{plain.side[i].lag}" }
  })

  expect thoughts(tab) == plain.side.map(walker => {
    if walker.lag == 0 or plain.is_over() {
      "none"
    } else {
      "{names_for(pointed_to(plain, walker.lag)).0}"
    }
  })

  expect tab.count(css(".mark.met")) == placed_count(plain)
  expect tab.count(css(".stage.finished")) == if plain.is_over() { 1 } else { 0 }
}

fn placed_count(plain: Model) -> Int {
  List.filled_by(plain.side.size, i => plain.is_on_mark(i)).count(is_placed => is_placed)
}

pub fn check_calling(tab: BrowserTab, plain: Model) {
  check_scene(tab, plain)
  expect tab.is_visible("Danced in {plain.letters.size} calls") == plain.is_over()
  if plain.is_over() { return }
  expect roster(tab) == plain.side.map(walker => {
    "{in_words(walker.lag)}: {names_for(pointed_to(plain, walker.lag)).1}"
  })

  expect tab.is_visible("{placed_count(plain)} of {plain.side.size} in formation")
  expect tab.count(css(".roster .tick")) == placed_count(plain)
}
