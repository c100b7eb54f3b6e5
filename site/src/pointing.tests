// Which thing in the picture the mouse or a finger acts on, while a green is set out.
import random
import test_tabs { BrowserTab, css }
import ./helpers/acting { click_at, hat, point_in_picture, setting_out, spot }
import ./helpers/reading { contents, dancers, middle_of }

with test_tabs

// Presses a point that's given from the middle of a spot.
fn press(tab: BrowserTab, column: Int, row: Int, offset: (Int, Int), by_finger: Bool = false) {
  (across, down) = middle_of(column, row)
  (x, y) = (across + offset.0, down + offset.1)
  if by_finger {
    tab.finger_down(css(".stage"), F64(x), F64(y))
    tab.finger_up()
  } else {
    click_at(tab, css(".stage"), F64(x), F64(y))
  }
}

const crown = (0, -65)

test "a hat belongs to its dancer, even above the green" {
  set_time_limit(120s)
  by_finger = each(false, true)
  tab = setting_out("Bonny Green Garters")
  tab.click("Turn")
  press(tab, 3, 2, hat, by_finger)
  expect dancers(tab) == "1,4> 3,2v 2,1v 6,3< 3,1v 4,4^"
  press(tab, 2, 1, (0, -60), by_finger)
  expect dancers(tab) == "1,4> 3,2v 2,1< 6,3< 3,1v 4,4^"
}

test "a sheep is placed by the spot behind a crown, and Remove takes the crown's maypole" {
  set_time_limit(120s)
  tab = setting_out()
  for target in ["Maypole", spot(4, 3), "Sheep"] { tab.click(target) }
  press(tab, 4, 3, crown)
  expect tab.name_of(spot(4, 2)) == "Column 4, row 2: sheep"
  tab.click("Remove")
  press(tab, 4, 3, crown)
  expect tab.name_of(spot(4, 2)) == "Column 4, row 2: sheep"
  expect tab.name_of(spot(4, 3)) == "Column 4, row 3: empty"
}

fn is_dancer(content: Str) -> Bool { content.contains("facing") }

fn turned(content: Str) -> Text {
  (who, facing) = content.cut_text(", facing ")
  facings = ["north", "east", "south", "west", "north"]
  "{who}, facing {facings[1 + (facings.find(facing else "") else panic("not a dancer"))]}"
}

// Where each thing is drawn, from the middle of its spot. Above -42 it's over the spot behind.
fn parts_of(content: Str) -> List<(Int, Int)> {
  match content {
    "empty" => []
    "maypole" => [crown, (12, -56), (0, -46), (0, 5)]
    "barrel" => [(0, -46), (0, -10)]
    "sheep" => [(0, -12)]
    else => [hat, (-15, -50), (33, -53), (0, -40), (5, 5)]
  }
}

// Nothing is drawn here, between where a hat and a name tag would be.
const bare = (18, -65)

// `seen` is the spot of what's drawn there, or else the same as `under`. Above the green that's
// less than 0.
data Press { at: Int, offset: (Int, Int), seen: Int, under: Int }

fn draw_press(edit rng: random.Rng, green: [Text]) -> Press {
  at = rng.below(9)
  parts = parts_of(green[at]) + [bare]
  offset = parts[rng.below(parts.size)]
  under = if offset.1 < -42 { at - 3 } else { at }
  Press { at, offset, seen: if offset == bare { under } else { at }, under }
}

fn Press.make(self, tab: BrowserTab, by_finger: Bool) {
  press(tab, @at % 3 + 1, @at / 3 + 1, @offset, by_finger)
}

fn move(edit green: List<Text>, from: Int, to: Int) {
  if is_dancer(green.get(from) else "") and green.get(to) == "empty" { green.swap(from, to) }
}

test "on a crowded green, each tool acts on just what's seen, and things are put down by the spot" {
  set_time_limit(180s)
  (seed, by_finger) = each((0, false), (1, true), (2, false))
  var rng = random.new(seed)
  tab = setting_out()
  for target in [spot(1, 4), spot(1, 2), "3 wide", "3 deep", "5 dancers"] { tab.click(target) }
  for target in ["Maypole", spot(3, 2), "Barrel", spot(2, 2)] { tab.click(target) }
  var green = contents(tab, 3, 3)
  for _ in 0..30 {
    tool = ["Turn", "Turn", "Remove", "Move", "Drag", "Maypole", "Barrel", "Sheep"][rng.below(8)]
    first = draw_press(edit rng, green)
    seen = green.get(first.seen) else "empty"
    if tool != "Drag" {
      tab.click(tool)
      first.make(tab, by_finger)
    }

    match tool {
      "Turn" => if is_dancer(seen) { green[first.seen] = turned(seen) }
      "Remove" => if seen != "empty" and not is_dancer(seen) { green[first.seen] = "empty" }
      "Move" => if is_dancer(seen) {
        second = draw_press(edit rng, green)
        second.make(tab, by_finger)
        move(edit green, first.seen, second.under)
      }
      "Drag" => if is_dancer(seen) {
        to = (first.seen + 1 + rng.below(8)) % 9
        (x, y) = (first.at % 3 * 100 + 50, first.at / 3 * 84 + 42)
        point_in_picture(tab, x + first.offset.0, y + first.offset.1)
        tab.pointer_down()
        point_in_picture(tab, to % 3 * 100 + 50, to / 3 * 84 + 42)
        tab.pointer_up()
        move(edit green, first.seen, to)
      }
      else => if green.get(first.under) == "empty" { green[first.under] = tool.lower_ascii() }
    }

    expect contents(tab, 3, 3) == green
  }
}

test "the spot that lights up under the mouse is the one that a press would act on" {
  set_time_limit(120s)
  tab = setting_out()
  for (tool, lit) in [("Turn", "row 3: Old Col, facing south"), ("Sheep", "row 2: empty")] {
    tab.click(tool)
    point_in_picture(tab, 150, 210 + hat.1)
    expect tab.name_of(css(".spot.hovered")) == "Column 2, {lit}"
  }
}

test "a click with no pointer, as a screen reader makes, presses its spot" {
  tab = setting_out()
  tab.click("Turn")
  tab.fire_event(spot(1, 4), "click")
  expect dancers(tab) == "1,4v 3,1v 2,3v"
}
