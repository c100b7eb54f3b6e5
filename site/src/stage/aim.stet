// Finding what the mouse or a finger is pointing at, on a green that's being set out.
import browser
import ../rules/green { Green, Spot }
import ./layout { spot_depth, spot_width }

// `under` is the spot under the pointer. `seen` is that of the dancer or obstacle that's drawn
// there, which may stand on the spot in front. Where there's none, it's the same as `under`.
pub data Aim { under: Spot?, seen: Spot? }

// Putting something down goes by the spot, whatever is drawn over it.
pub fn Aim.spot(self, is_placing: Bool) -> Spot? {
  if is_placing { @under } else { @seen }
}

// Hats and crowns in the back row stand less than this far above the green.
pub const overhang = spot_depth / 2

// The width and height of all that can be pointed at, which is the green and the overhang.
pub fn reach(green: Green) -> (Int, Int) {
  (green.width * spot_width, green.height * spot_depth + overhang)
}

// The event has to be from an element that covers just the reach.
pub fn of(pointer: PointerEvent, green: Green) -> Aim {
  under = spot_under(pointer, green)
  Aim { under, seen: spot_of_thing_at(pointer) else under }
}

pub fn spot_under(pointer: PointerEvent, green: Green) -> Spot? {
  (width, height) = reach(green)
  across = try (pointer.x / pointer.width * F64(width)).floor().to_int()
  down = try (pointer.y / pointer.height * F64(height)).floor().to_int()
  layout.spot_at(green, across, down - overhang)
}

// The browser knows just what's painted at a point, and lists the nearest first.
fn spot_of_thing_at(pointer: PointerEvent) -> Spot? {
  for part in document.elements_from_point(pointer.client_x, pointer.client_y) {
    if part.closest("[data-stands-on]")?.get_attribute("data-stands-on") is some(name) {
      return layout.named(name)
    }
  }

  none
}
