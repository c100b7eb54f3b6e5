// What the mouse and a finger act on in the picture, while a green is set out.
import test_tabs { BrowserTab, css }
import ./reading { commentary, dancers }
import ./setting_out { setting_out, spot }

with test_tabs

// In pixels, from the window's top left corner.
data Point { x: F64, y: F64 }

fn middle(tab: BrowserTab, target: Str) -> Point {
  box = tab.bounding_box(target)
  Point { x: box.x + box.width / 2.0, y: box.y + box.height / 2.0 }
}

fn point(tab: BrowserTab, at: Point) { tab.point_at(css("html"), at.x, at.y) }

// Presses at the first point, and passes over all that lies between each and the next, as a hand
// does. No move is longer than `stride` pixels.
fn drag(tab: BrowserTab, way: [Point], stride: F64) {
  point(tab, way[0])
  tab.pointer_down()
  for i, to in way[1..] {
    (across, down) = (to.x - way[i].x, to.y - way[i].y)
    moves = ((across * across + down * down).sqrt() / stride).ceil().to_int_clamped(1, 9999)
    for left in reverse 0..moves {
      part = F64(left) / F64(moves)
      point(tab, Point { x: to.x - across * part, y: to.y - down * part })
    }
  }

  tab.pointer_up()
}

fn sky(tab: BrowserTab) -> Point {
  Point { ..middle(tab, css(".stage")), y: tab.bounding_box(css(".stage")).y + 10.0 }
}

test "a dancer follows a steady drag to the next spot" {
  set_time_limit(120s)
  tab = setting_out()
  drag(tab, [middle(tab, spot(1, 4)), middle(tab, spot(2, 4))], each(1.0, 3.0, 5.0))
  expect dancers(tab) == "1,3> 2,0v 1,2v"
}

test "a drag may pass over anything, but has to end on a free spot" {
  set_time_limit(120s)
  tab = setting_out()
  (ada, ben, col) = (middle(tab, spot(1, 4)), middle(tab, spot(3, 1)), middle(tab, spot(2, 3)))
  corner = middle(tab, spot(5, 1))
  drag(tab, [ada, col, sky(tab), corner], 5.0)
  expect dancers(tab) == "4,0> 2,0v 1,2v"
  drag(tab, [corner, ben], 5.0)
  expect commentary(tab) == "That would put Ada and Ben on one spot."
  drag(tab, [corner, sky(tab)], 5.0)
  expect dancers(tab) == "4,0> 2,0v 1,2v"
}
