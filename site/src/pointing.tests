// What the mouse and a finger act on in the picture, while a green is set out.
import random
import test_tabs { BrowserTab, css }
import ./helpers/acting { click_at, setting_out, spot }
import ./helpers/reading { commentary, dancers, middle_of }

with test_tabs

// In pixels, from the window's top left corner.
data Point { x: F64, y: F64 }

fn middle(tab: BrowserTab, target: Str) -> Point {
  box = tab.bounding_box(target)
  Point { x: box.x + box.width / 2.0, y: box.y + box.height / 2.0 }
}

fn point(tab: BrowserTab, at: Point) { tab.point_at(css("html"), at.x, at.y) }

// Presses at the first point, and passes over all that lies between each and the next, as a hand
// does. No move is longer than `stride` pixels.
fn drag(tab: BrowserTab, way: [Point], stride: F64) {
  point(tab, way[0])
  tab.pointer_down()
  for i, to in way[1..] {
    (across, down) = (to.x - way[i].x, to.y - way[i].y)
    moves = ((across * across + down * down).sqrt() / stride).ceil().to_int_clamped(1, 9999)
    for left in reverse 0..moves {
      part = F64(left) / F64(moves)
      point(tab, Point { x: to.x - across * part, y: to.y - down * part })
    }
  }

  tab.pointer_up()
}

fn sky(tab: BrowserTab) -> Point {
  Point { ..middle(tab, css(".stage")), y: tab.bounding_box(css(".stage")).y + 10.0 }
}

test "a dancer follows a steady drag to the next spot" {
  set_time_limit(120s)
  tab = setting_out()
  drag(tab, [middle(tab, spot(1, 4)), middle(tab, spot(2, 4))], each(1.0, 3.0, 5.0))
  expect dancers(tab) == "2,4> 3,1v 2,3v"
}

test "a drag may pass over anything, but has to end on a free spot" {
  set_time_limit(120s)
  tab = setting_out()
  (ada, ben, col) = (middle(tab, spot(1, 4)), middle(tab, spot(3, 1)), middle(tab, spot(2, 3)))
  corner = middle(tab, spot(5, 1))
  drag(tab, [ada, col, sky(tab), corner], 5.0)
  expect dancers(tab) == "5,1> 3,1v 2,3v"
  drag(tab, [corner, ben], 5.0)
  expect commentary(tab) == "That would put Ada and Ben on one spot."
  drag(tab, [corner, sky(tab)], 5.0)
  expect dancers(tab) == "5,1> 3,1v 2,3v"
}

// These are the picture's own units, as `middle_of` gives them.
fn point_in_picture(tab: BrowserTab, x: Int, y: Int) { tab.point_at(css(".stage"), F64(x), F64(y)) }

// Returns a place in a spot, which is as often at its very edge as not. It may be just off the
// green.
fn draw_place(edit rng: random.Rng) -> (Int, Int) {
  (column, row) = (rng.below(7) - 1, rng.below(6) - 1)
  (x, y) = (column * 100 + [1, 30, 70, 99][rng.below(4)], row * 84 + [1, 25, 60, 83][rng.below(4)])
  (x.clamp(-25, 525), min(y, 360))
}

test "whatever way a drag goes, it ends on the spot where it's let go, or changes nothing" {
  set_time_limit(120s)
  (seed, tool, width) = each((0, "Move", 1280), (1, "Turn", 700), (2, "Sheep", 1000))
  var rng = random.new(seed)
  tab = setting_out()
  tab.resize(width, 800)
  tab.click(tool)
  var side: List<(Int, Int)> = [(1, 4), (3, 1), (2, 3)]
  for _ in 0..20 {
    who = rng.below(3)
    home = middle_of(side[who].0, side[who].1)
    point_in_picture(tab, home.0, home.1)
    tab.pointer_down()
    var way = List<(Int, Int)>()
    for _ in 0..=rng.below(3) { way.push(draw_place(edit rng)) }
    if rng.below(5) == 0 { way.push(home) }

    // A press that never leaves its spot is a click.
    spots = way.map(((x, y)) => (x.floor_div(100) + 1, y.floor_div(84) + 1))
    if spots.all(it => it == side[who]) { way.insert(0, (250, -140)) }
    for (x, y) in way { point_in_picture(tab, x, y) }
    tab.pointer_up()

    to = spots[spots.size - 1]
    if side.has(to) and to != side[who] {
      expect commentary(tab).ends_with("on one spot.")
    } else if 1 <= to.0 <= 5 and 1 <= to.1 <= 4 {
      side[who] = to
    }

    places = side.map(((x, y)) => "{x},{y}")
    expect dancers(tab) == "{places[0]}> {places[1]}v {places[2]}v"
    expect tab.count(css(".obstacle, .held")) == 0
  }
}

// Presses a point that's given from the middle of a spot.
fn press(tab: BrowserTab, column: Int, row: Int, offset: (Int, Int), by_finger: Bool = false) {
  (across, down) = middle_of(column, row)
  (x, y) = (across + offset.0, down + offset.1)
  if by_finger {
    tab.finger_down(css(".stage"), F64(x), F64(y))
    tab.finger_up()
  } else {
    click_at(tab, css(".stage"), F64(x), F64(y))
  }
}

const hat = (0, -56)
const crown = (0, -65)

test "a hat belongs to its dancer, even above the green" {
  set_time_limit(120s)
  by_finger = each(false, true)
  tab = setting_out("Bonny Green Garters")
  tab.click("Turn")
  press(tab, 3, 2, hat, by_finger)
  expect dancers(tab) == "1,4> 3,2v 2,1v 6,3< 3,1v 4,4^"
  press(tab, 2, 1, (0, -60), by_finger)
  expect dancers(tab) == "1,4> 3,2v 2,1< 6,3< 3,1v 4,4^"
  point_in_picture(tab, 250, 126 + hat.1)
  tab.pointer_down()
  point_in_picture(tab, 350, 210)
  tab.pointer_up()
  expect dancers(tab) == "1,4> 4,3v 2,1< 6,3< 3,1v 4,4^"
}

test "a sheep is placed by the spot behind a crown, and Remove takes the crown's maypole" {
  set_time_limit(120s)
  tab = setting_out()
  for target in ["Maypole", spot(4, 3), "Sheep"] { tab.click(target) }
  press(tab, 4, 3, crown)
  expect tab.name_of(spot(4, 2)) == "Column 4, row 2: sheep"
  tab.click("Remove")
  press(tab, 4, 3, crown)
  expect tab.name_of(spot(4, 2)) == "Column 4, row 2: sheep"
  expect tab.name_of(spot(4, 3)) == "Column 4, row 3: empty"
}

// Returns what's on each spot of the green, row by row, as in "Ada, facing south".
fn contents(tab: BrowserTab, width: Size, depth: Size) -> List<Text> {
  List.filled_by(width * depth, at => {
    "{tab.name_of(spot(at % width + 1, at / width + 1)).cut_text(": ").1 else ""}"
  })
}

fn is_dancer(content: Str) -> Bool { content.contains("facing") }

fn turned(content: Str) -> Text {
  (who, facing) = content.cut_text(", facing ")
  facings = ["north", "east", "south", "west", "north"]
  "{who}, facing {facings[1 + (facings.find(facing else "") else panic("not a dancer"))]}"
}

// Where each thing is drawn, from the middle of its spot. Above -42 it's over the spot behind.
fn parts_of(content: Str) -> List<(Int, Int)> {
  match content {
    "empty" => []
    "maypole" => [crown, (12, -56), (0, -46), (0, 5)]
    "barrel" => [(0, -46), (0, -10)]
    "sheep" => [(0, -12)]
    else => [hat, (-15, -50), (33, -53), (0, -40), (5, 5)]
  }
}

// Nothing is drawn here, between where a hat and a name tag would be.
const bare = (18, -65)

// `seen` is the spot of what's drawn there, or else the same as `under`. Above the green that's
// less than 0.
data Press { at: Int, offset: (Int, Int), seen: Int, under: Int }

fn draw_press(edit rng: random.Rng, green: [Text]) -> Press {
  at = rng.below(9)
  parts = parts_of(green[at]) + [bare]
  offset = parts[rng.below(parts.size)]
  under = if offset.1 < -42 { at - 3 } else { at }
  Press { at, offset, seen: if offset == bare { under } else { at }, under }
}

fn Press.make(self, tab: BrowserTab, by_finger: Bool) {
  press(tab, @at % 3 + 1, @at / 3 + 1, @offset, by_finger)
}

fn move(edit green: List<Text>, from: Int, to: Int) {
  if is_dancer(green.get(from) else "") and green.get(to) == "empty" { green.swap(from, to) }
}

test "on a crowded green, each tool acts on just what's seen, and things are put down by the spot" {
  set_time_limit(180s)
  (seed, by_finger) = each((0, false), (1, true), (2, false))
  var rng = random.new(seed)
  tab = setting_out()
  for target in [spot(1, 4), spot(1, 2), "3 wide", "3 deep", "5 dancers"] { tab.click(target) }
  for target in ["Maypole", spot(3, 2), "Barrel", spot(2, 2)] { tab.click(target) }
  var green = contents(tab, 3, 3)
  for _ in 0..30 {
    tool = ["Turn", "Turn", "Remove", "Move", "Drag", "Maypole", "Barrel", "Sheep"][rng.below(8)]
    first = draw_press(edit rng, green)
    seen = green.get(first.seen) else "empty"
    if tool != "Drag" {
      tab.click(tool)
      first.make(tab, by_finger)
    }

    match tool {
      "Turn" => if is_dancer(seen) { green[first.seen] = turned(seen) }
      "Remove" => if seen != "empty" and not is_dancer(seen) { green[first.seen] = "empty" }
      "Move" => if is_dancer(seen) {
        second = draw_press(edit rng, green)
        second.make(tab, by_finger)
        move(edit green, first.seen, second.under)
      }
      "Drag" => if is_dancer(seen) {
        to = (first.seen + 1 + rng.below(8)) % 9
        (x, y) = (first.at % 3 * 100 + 50, first.at / 3 * 84 + 42)
        point_in_picture(tab, x + first.offset.0, y + first.offset.1)
        tab.pointer_down()
        point_in_picture(tab, to % 3 * 100 + 50, to / 3 * 84 + 42)
        tab.pointer_up()
        move(edit green, first.seen, to)
      }
      else => if green.get(first.under) == "empty" { green[first.under] = tool.lower_ascii() }
    }

    expect contents(tab, 3, 3) == green
  }
}

test "a click that slips off a hat is still a click, and Escape puts down whoever it picked" {
  set_time_limit(120s)
  tab = setting_out()
  point_in_picture(tab, 250, -18)
  tab.pointer_down()
  point_in_picture(tab, 250, -21)
  tab.pointer_up()
  expect commentary(tab) == "Press the spot to move Ben to."
  tab.press("escape")
  expect commentary(tab) == "Press a dancer, and then the spot to move them to."
}

test "a dancer who is dragged by the hat to their own spot isn't turned" {
  set_time_limit(120s)
  tab = setting_out()
  tab.click("Turn")
  point_in_picture(tab, 150, 210 + hat.1)
  tab.pointer_down()
  point_in_picture(tab, 150, 210)
  tab.pointer_up()
  expect dancers(tab) == "1,4> 3,1v 2,3v"
}

test "the spot that lights up under the mouse is the one that a press would act on" {
  set_time_limit(120s)
  tab = setting_out()
  for (tool, lit) in [("Turn", "row 3: Old Col, facing south"), ("Sheep", "row 2: empty")] {
    tab.click(tool)
    point_in_picture(tab, 150, 210 + hat.1)
    expect tab.name_of(css(".spot.hovered")) == "Column 2, {lit}"
  }
}

test "a click with no pointer, as a screen reader makes, presses its spot" {
  tab = setting_out()
  tab.click("Turn")
  tab.fire_event(spot(1, 4), "click")
  expect dancers(tab) == "1,4v 3,1v 2,3v"
}

test "only a dancer can be dragged, and only by the mouse's left button" {
  set_time_limit(120s)
  tab = setting_out("Bean Setting")
  before = contents(tab, 5, 4)
  drag(tab, [middle(tab, spot(2, 2)), middle(tab, spot(3, 2))], 5.0)
  expect contents(tab, 5, 4) == before
  tab.click("Barrel")
  drag(tab, [middle(tab, spot(1, 4)), middle(tab, spot(2, 4))], 5.0)
  expect contents(tab, 5, 4) == before
  tab.click("Turn")
  tab.right_click(spot(4, 2))
  expect contents(tab, 5, 4) == before
  tab.click("Move")
  tab.finger_down(spot(4, 2), 40.0, 40.0)
  tab.finger_move(spot(5, 2), 40.0, 40.0)
  tab.finger_up()
  expect contents(tab, 5, 4) == before and tab.count(css(".held")) == 0
  expect commentary(tab) == "Press a dancer, and then the spot to move them to."
}
