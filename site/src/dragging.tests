// Dragging a dancer while a green is set out, and telling a drag from a click.
import random
import test_tabs { BrowserTab, css }
import ./helpers/acting { hat, point_in_picture, setting_out, spot }
import ./helpers/reading { commentary, contents, dancers, middle_of }

with test_tabs

test "the mouse can drag a dancer, but not onto another" {
  tab = setting_out()
  for (from, to) in [(spot(1, 4), spot(5, 2)), (spot(3, 1), spot(2, 3))] {
    tab.point_at(from, 20.0, 20.0)
    tab.pointer_down()
    tab.point_at(to, 20.0, 20.0)
    tab.pointer_up()
  }

  expect dancers(tab) == "5,2> 3,1v 2,3v"
  expect commentary(tab) == "That would put Ben and Old Col on one spot."
}

// In pixels, from the window's top left corner.
data Point { x: F64, y: F64 }

fn middle(tab: BrowserTab, target: Str) -> Point {
  box = tab.bounding_box(target)
  Point { x: box.x + box.width / 2.0, y: box.y + box.height / 2.0 }
}

fn point(tab: BrowserTab, at: Point) { tab.point_at(css("html"), at.x, at.y) }

// Presses at the first point, and passes over all that lies between each and the next, as a hand
// does. No move is longer than `stride` pixels.
fn drag(tab: BrowserTab, way: [Point], stride: F64) {
  point(tab, way[0])
  tab.pointer_down()
  for i, to in way[1..] {
    (across, down) = (to.x - way[i].x, to.y - way[i].y)
    moves = ((across * across + down * down).sqrt() / stride).ceil().to_int_clamped(1, 9999)
    for left in reverse 0..moves {
      part = F64(left) / F64(moves)
      point(tab, Point { x: to.x - across * part, y: to.y - down * part })
    }
  }

  tab.pointer_up()
}

fn sky(tab: BrowserTab) -> Point {
  Point { ..middle(tab, css(".stage")), y: tab.bounding_box(css(".stage")).y + 10.0 }
}

test "a dancer follows a steady drag to the next spot" {
  set_time_limit(120s)
  tab = setting_out()
  drag(tab, [middle(tab, spot(1, 4)), middle(tab, spot(2, 4))], each(1.0, 3.0, 5.0))
  expect dancers(tab) == "2,4> 3,1v 2,3v"
}

test "a drag may pass over anything, but has to end on a free spot" {
  set_time_limit(120s)
  tab = setting_out()
  (ada, ben, col) = (middle(tab, spot(1, 4)), middle(tab, spot(3, 1)), middle(tab, spot(2, 3)))
  corner = middle(tab, spot(5, 1))
  drag(tab, [ada, col, sky(tab), corner], 5.0)
  expect dancers(tab) == "5,1> 3,1v 2,3v"
  drag(tab, [corner, ben], 5.0)
  expect commentary(tab) == "That would put Ada and Ben on one spot."
  drag(tab, [corner, sky(tab)], 5.0)
  expect dancers(tab) == "5,1> 3,1v 2,3v"
}

// Returns a place in a spot, which is as often at its very edge as not. It may be just off the
// green.
fn draw_place(edit rng: random.Rng) -> (Int, Int) {
  (column, row) = (rng.below(7) - 1, rng.below(6) - 1)
  (x, y) = (column * 100 + [1, 30, 70, 99][rng.below(4)], row * 84 + [1, 25, 60, 83][rng.below(4)])
  (x.clamp(-25, 525), min(y, 360))
}

test "whatever way a drag goes, it ends on the spot where it's let go, or changes nothing" {
  set_time_limit(120s)
  (seed, tool, width) = each((0, "Move", 1280), (1, "Turn", 700), (2, "Sheep", 1000))
  var rng = random.new(seed)
  tab = setting_out()
  tab.resize(width, 800)
  tab.click(tool)
  var side: List<(Int, Int)> = [(1, 4), (3, 1), (2, 3)]
  for _ in 0..20 {
    who = rng.below(3)
    home = middle_of(side[who].0, side[who].1)
    point_in_picture(tab, home.0, home.1)
    tab.pointer_down()
    var way = List<(Int, Int)>()
    for _ in 0..=rng.below(3) { way.push(draw_place(edit rng)) }
    if rng.below(5) == 0 { way.push(home) }

    // A press that never leaves its spot is a click.
    spots = way.map(((x, y)) => (x.floor_div(100) + 1, y.floor_div(84) + 1))
    if spots.all(it => it == side[who]) { way.insert(0, (250, -140)) }
    for (x, y) in way { point_in_picture(tab, x, y) }
    tab.pointer_up()

    to = spots[spots.size - 1]
    if side.has(to) and to != side[who] {
      expect commentary(tab).ends_with("on one spot.")
    } else if 1 <= to.0 <= 5 and 1 <= to.1 <= 4 {
      side[who] = to
    }

    places = side.map(((x, y)) => "{x},{y}")
    expect dancers(tab) == "{places[0]}> {places[1]}v {places[2]}v"
    expect tab.count(css(".obstacle, .held")) == 0
  }
}

test "a dancer can be dragged by the hat, though it's over someone else's spot" {
  set_time_limit(120s)
  by_finger = each(false, true)
  tab = setting_out("Bonny Green Garters")
  tab.click("Turn")

  // The mouse has to work after a finger too.
  if by_finger { tab.tap(spot(3, 2)) } else { tab.click(spot(3, 2)) }
  point_in_picture(tab, 250, 126 + hat.1)
  tab.pointer_down()
  point_in_picture(tab, 350, 210)
  tab.pointer_up()
  expect dancers(tab) == "1,4> 4,3v 2,1v 6,3< 3,1v 4,4^"
}

test "a dancer who is dragged by the hat to their own spot isn't turned" {
  set_time_limit(120s)
  tab = setting_out()
  tab.click("Turn")
  point_in_picture(tab, 150, 210 + hat.1)
  tab.pointer_down()
  point_in_picture(tab, 150, 210)
  tab.pointer_up()
  expect dancers(tab) == "1,4> 3,1v 2,3v"
}

test "a click that slips off a hat is still a click, and Escape puts down whoever it picked" {
  set_time_limit(120s)
  tab = setting_out()
  point_in_picture(tab, 250, -18)
  tab.pointer_down()
  point_in_picture(tab, 250, -21)
  tab.pointer_up()
  expect commentary(tab) == "Press the spot to move Ben to."
  tab.press("escape")
  expect commentary(tab) == "Press a dancer, and then the spot to move them to."
}

test "only a dancer can be dragged, and only by the mouse's left button" {
  set_time_limit(120s)
  tab = setting_out("Bean Setting")
  before = contents(tab, 5, 4)
  drag(tab, [middle(tab, spot(2, 2)), middle(tab, spot(3, 2))], 5.0)
  expect contents(tab, 5, 4) == before
  tab.click("Barrel")
  drag(tab, [middle(tab, spot(1, 4)), middle(tab, spot(2, 4))], 5.0)
  expect contents(tab, 5, 4) == before
  tab.click("Turn")
  tab.right_click(spot(4, 2))
  expect contents(tab, 5, 4) == before
  tab.click("Move")
  tab.finger_down(spot(4, 2), 40.0, 40.0)
  tab.finger_move(spot(5, 2), 40.0, 40.0)
  tab.finger_up()
  expect contents(tab, 5, 4) == before and tab.count(css(".held")) == 0
  expect commentary(tab) == "Press a dancer, and then the spot to move them to."
}
