// Plays the page, and compares all that it shows with the plain model.
import random
import test_tabs { BrowserTab, css }
import ./helpers/acting { call_out, change, open_at }
import ./helpers/reading { arrow, dancers, line, marks, name_tags, names, ribbon, roster, thoughts }
import ./rules/answers { shortest }
import ./rules/cast
import ./rules/model { Model, Place, Walker, model_of, place_of }
import ./rules/programme { Piece }

with test_tabs

const initials: List<Text> = ["A", "B", "C", "D", "E", "F"]

// What the ribbon and the roster say for each of the model's letters. "?" is the call to come.
table names_for(letter: Str) -> (Str, Str) {
  "H"  => ("hop", "Hop")
  "B"  => ("back", "Hop back")
  "L"  => ("left", "Turn left")
  "R"  => ("right", "Turn right")
  "?"  => ("next", "Your next call")
  else => ("wait", "Waits")
}

fn pointed_to(plain: Model, lag: Int) -> Text {
  at = plain.letters.size - lag
  if at < 0 { "-" } else { "{"{plain.letters}?"[at..at + 1]}" }
}

fn in_words(lag: Int) -> Text {
  if lag == 0 { "in time" } else { "{lag} behind" }
}

fn degrees(place: Place) -> Int {
  match (place.dx, place.dy) {
    (0, -1) => 0
    (1, 0) => 90
    (0, 1) => 180
    else => 270
  }
}

fn drawn(place: Place) -> Text {
  "{place.x + 1},{place.y + 1}{["^", ">", "v", "<"][degrees(place) / 90]}"
}

fn expected_ribbon(plain: Model) -> List<Text> {
  longest = (plain.side.map(walker => walker.lag) + [plain.letters.size]).max() else 0
  var columns = List.filled_by(longest + 1, lag => "{names_for(pointed_to(plain, lag)).0} ")
  if plain.is_over() { columns[0] = "end " }
  for i, walker in plain.side { columns[walker.lag] += initials[i] }
  columns.map(column => "{column.trim()}").reversed()
}

// The green and the ribbon are there both while a dance is called and while it's performed.
fn check_scene(tab: BrowserTab, plain: Model) {
  expect dancers(tab) == plain.side.map(walker => drawn(walker.place)).join(" ")
  expect ribbon(tab) == expected_ribbon(plain)
  for lag, label in tab.texts(css(".ribbon li > small")) {
    expect label == if plain.side.any(walker => walker.lag == lag) { in_words(lag) } else { "" }
  }

  expect name_tags(tab) == List.filled_by(plain.side.size, i => {
    if plain.side[i].lag == 0 { initials[i] } else { "{initials[i]} −{plain.side[i].lag}" }
  })

  expect thoughts(tab) == plain.side.map(walker => {
    if walker.lag == 0 or plain.is_over() {
      "none"
    } else {
      "{names_for(pointed_to(plain, walker.lag)).0}"
    }
  })

  expect tab.count(css(".mark.met")) == placed_count(plain)
  expect tab.count(css(".stage.finished")) == if plain.is_over() { 1 } else { 0 }
}

fn placed_count(plain: Model) -> Int {
  List.filled_by(plain.side.size, i => plain.is_on_mark(i)).count(is_placed => is_placed)
}

fn check_calling(tab: BrowserTab, plain: Model) {
  check_scene(tab, plain)
  expect tab.is_visible("Danced in {plain.letters.size} calls") == plain.is_over()
  if plain.is_over() { return }
  expect roster(tab) == plain.side.map(walker => {
    "{in_words(walker.lag)}: {names_for(pointed_to(plain, walker.lag)).1}"
  })

  expect tab.is_visible("{placed_count(plain)} of {plain.side.size} in formation")
  expect tab.count(css(".roster .tick")) == placed_count(plain)
}

test "each piece is shown as the model dances it, from the first call to the formation" {
  index = each(0..shortest.size)
  piece = programme.pieces[index]
  tab = open_at(piece.title)
  expect marks(tab) == piece.figure.marks.map(mark => drawn(place_of(mark))).join(" ")
  var plain = model_of(piece.figure, "")
  check_calling(tab, plain)
  for letter in shortest[index].chars {
    call_out(tab, "{letter}")
    plain = plain.after("{letter}")
    check_calling(tab, plain)
  }
}

test "each line of the roster, and each mark, says whose it is" {
  piece = programme.pieces[11]
  tab = open_at(piece.title)
  for i, mark in piece.figure.marks {
    label = ":is(.mark, .mark-tag)[data-who={names[i]}] .label"
    expect tab.texts(css(label)) == [initials[i]]
    expect tab.attribute(css("{label} path"), "transform") is some(turn)
      and turn.ends_with("rotate({degrees(place_of(mark))})")
  }

  call_out(tab, "HLR")
  expect tab.texts(css(".roster li strong")) == ["Ada", "Ben", "Old Col", "Dot", "Eli", "Fay"]
  expect tab.texts(css(".roster .token")) == initials
  expect [2, 3, 6].map(row => arrow(tab, ".roster li:nth-child({row}) [data-call]"))
    == ["right", "hop", "left"]
}

fn scored(walker: Walker) -> Text {
  note = if walker.did == "-" { "-" } else { names_for(walker.did).0 }
  note + (if walker.has_bumped { "!" } else { "" }) + (if walker.has_clashed { "*" } else { "" })
}

test "each beat of a performance, and its score, are those that were danced" {
  set_time_limit(120s)
  (index, letters) = each((0, "LLBLLLLRLRRHHR"), (7, "HHLHHL"), (11, "HLRHLLLHR"))
  piece = programme.pieces[index]
  tab = open_at(piece.title)
  call_out(tab, letters)
  beats = List.filled_by(letters.size + 1, beat => model_of(piece.figure, letters[..beat]))
  for beat, plain in beats {
    tab.type("Beat", "{beat}")
    check_scene(tab, plain)
  }

  for i, name in names[..piece.figure.start.size] {
    expect line(tab, name) == beats[1..].map(plain => scored(plain.side[i])).join(" ")
  }
}

fn motion_of(from: Walker, to: Walker) -> Str {
  match to.did {
    "-" => "waits"
    "L" => "turns_left"
    "R" => "turns_right"
    _ if to.has_bumped => "bumps"
    _ if to.place == from.place => "hops_in_place"
    "H" => "hops"
    else => "hops_back"
  }
}

test "each dancer's preview is the step that they would take" {
  set_time_limit(120s)
  (index, letters) = each((0, ""), (0, "LHR"), (0, "LLBLLLLRLRRH"), (7, "HHLH"), (11, "HLRHLL"))
  piece = programme.pieces[index]
  tab = open_at(piece.title)
  call_out(tab, letters)
  plain = model_of(piece.figure, letters)
  for letter in ["H", "B", "L", "R"] {
    tab.hover(names_for(letter).1)
    expect tab.count(css(".preview")) == plain.side.size
    for i, walker in plain.side {
      preview =
        ".preview[transform^='translate({walker.place.x * 100 + 50} {walker.place.y * 84 + 42})']"
      next = plain.after(letter).side[i]
      expect tab.attribute(css(preview), "data-motion") == motion_of(walker, next)
      if next.place != walker.place {
        expect arrow(tab, "{preview} [stroke='{cast.member(i).color}']") == names_for(next.did).0
        expect tab.attribute(css(preview), "transform") is some(turn)
          and turn.ends_with("rotate({degrees(walker.place)})")
      }
    }
  }
}

const arrows: List<(Text, Text)> = [("up", "H"), ("down", "B"), ("left", "L"), ("right", "R")]

// Presses keys at random, and returns the longest lag that was shown. Most of the keys are calls,
// since it takes a long dance for lags to build up.
fn play_at_random(piece: Piece, seed: Int) -> Int {
  tab = open_at(piece.title)
  start = model_of(piece.figure, "")
  var rng = random.new(seed), longest_lag = 0
  var plain = copy start, past = List<Model>(), future = List<Model>()
  for _ in 0..30 {
    match rng.below(30) {
      0..=2 => {
        tab.press("z")
        if past.pop() is some(earlier) { future.push(replace(edit plain, earlier)) }
      }
      3..=5 => {
        tab.press("y")
        if future.pop() is some(later) { past.push(replace(edit plain, later)) }
      }
      roll => {
        (key, letter) = arrows[roll % 4]
        tab.press(if roll == 6 { "r" } else { key })
        next = if roll == 6 { start } else { plain.after(letter) }
        if next != plain {
          past.push(replace(edit plain, next))
          future.clear()
        }
      }
    }

    check_calling(tab, plain)
    for walker in plain.side { longest_lag = max(longest_lag, walker.lag) }
  }

  longest_lag
}

test "the page agrees with the model through calls, undo, redo and starting again" {
  set_time_limit(120s)
  index = each(0..programme.pieces.size)
  longest_lag = play_at_random(programme.pieces[index], index)

  // The seeds are fixed, and this says that the last three still reach what the test is for.
  expect index < 9 or longest_lag > 5
}

test "a change shows what its calls give from the start, and one Undo gives back the old ones" {
  set_time_limit(120s)
  index = each(0, 3, 7, 11)
  piece = programme.pieces[index]
  tab = open_at(piece.title)
  var rng = random.new(index)
  var plain = model_of(piece.figure, shortest[index][1..] + "LH")
  call_out(tab, plain.letters)
  for _ in 0..6 {
    at = rng.below(plain.letters.size)
    others = ["H", "B", "L", "R"].filter(other => other != plain.letters[at..at + 1])
    letter = others[rng.below(3)]
    changed = model_of(piece.figure, "{plain.letters[..at]}{letter}{plain.letters[at + 1..]}")
    change(tab, at + 1, names_for(letter).1)
    check_calling(tab, changed)
    tab.press("z")
    check_calling(tab, plain)
    if changed.is_over() { continue }
    tab.press("y")
    check_calling(tab, changed)
    plain = changed
  }
}
