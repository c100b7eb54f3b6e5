// A button over each spot of a green that's being set out. Tab stops at just one of them, and the
// arrow keys go to the others. The mouse and fingers go by what the picture shows.
import browser
import ../rules/green { Facing, Pose, Spot }
import ../rules/setup { Setup }
import ../rules/words
import ./layout { spot_depth, spot_width }

table facing_of(key: Str) -> Facing? {
  "ArrowUp"    => :north
  "ArrowDown"  => :south
  "ArrowLeft"  => :west
  "ArrowRight" => :east
  else         => none
}

// Hats and crowns in the back row stand less than this far above the green.
const overhang = spot_depth / 2

// A hand may slip by this many pixels in a click.
const slip = 5.0

// `under` is the spot under the pointer. `seen` is that of the dancer or obstacle that's drawn
// there, which may stand on the spot in front. Where there's none, it's the same as `under`.
data Aim { under: Spot?, seen: Spot? }

// A press becomes a drag once the pointer has gone somewhere else, even if it then comes back.
type Gesture = idle | pressing(from: Aim, x: F64, y: F64) | dragging(from: Spot?) | dropped

// `held` is the spot of a dancer who is being moved. While `is_placing`, a press goes by the spot,
// whatever is drawn over it. A drag is sent as where it began and ended.
pub view Spots(
  start: Setup,
  held: Spot?,
  is_placing: Bool,
  on.press: Spot,
  on.sweep: (Spot, Spot),
) {
  var visited = Spot { x: 0, y: 0 }
  var gesture = Gesture.idle
  var aim: Aim? = none
  live hovered = if is_placing or @gesture is :dragging(_) { @aim?.under } else { @aim?.seen }
  live width = start.green.width * spot_width
  live height = start.green.height * spot_depth + overhang
  live tab_stop = if start.holds(@visited) { @visited } else { Spot { x: 0, y: 0 } }

  fn press_key(key: KeyEvent, spot: Spot) {
    if key.alt or key.ctrl or key.meta { return }
    if key.key is "Enter" | " " {
      key.prevent_default()
      if not key.repeat { on.press(spot) }
    } else if facing_of(key.key) is some(facing) {
      key.prevent_default()
      next = Pose { spot, facing }.ahead()
      if start.holds(next) { Window.focus("spot-{layout.name(next)}") }
    }
  }

  fn spot_under(pointer: PointerEvent) -> Spot? {
    across = try (pointer.x / pointer.width * F64(@width)).floor().to_int()
    down = try (pointer.y / pointer.height * F64(@height)).floor().to_int()
    layout.spot_at(start.green, across, down - overhang)
  }

  fn aim_of(pointer: PointerEvent) -> Aim {
    under = spot_under(pointer)
    Aim { under, seen: spot_of_thing_at(pointer) else under }
  }

  // Going from a hat to the spot that it's drawn over is a drag too.
  fn has_left(from: Aim, now: Aim) -> Bool {
    has_dancer = from.seen is some(spot) and start.dancer_at(spot) is not none
    now.under != from.under or has_dancer and now.seen != from.seen
  }

  fn begin(pointer: PointerEvent) {
    @gesture = if pointer.button == 0 {
      :pressing(aim_of(pointer), pointer.x, pointer.y)
    } else {
      :idle
    }
  }

  // A finger that moves is left to scroll the page.
  fn follow(pointer: PointerEvent) {
    if pointer.touch { return }
    now = aim_of(pointer)
    @aim = now
    :pressing(from, x, y) = @gesture else return
    is_slip = max((pointer.x - x).abs(), (pointer.y - y).abs()) <= slip
    if not is_slip and has_left(from, now) { @gesture = :dragging(from.seen) }
  }

  fn let_go(pointer: PointerEvent) {
    follow(pointer)
    :dragging(began) = @gesture else return
    @gesture = :dropped
    if began is some(from) and spot_under(pointer) is some(to) { on.sweep((from, to)) }
  }

  fn click() {
    :pressing(from, _, _) = replace(edit @gesture, :idle) else return
    spot = (if is_placing { from.under } else { from.seen }) else return
    on.press(spot)

    // Escape and the arrow keys go on from there.
    Window.focus("spot-{layout.name(spot)}")
  }

  // Having both on.pointerdown and on.pointermove, this follows a drag beyond its edges.
  <g
    role="presentation"
    class.aiming={@hovered is not none}
    on.pointerdown={begin(event)}
    on.pointermove={follow(event)}
    on.pointerup={let_go(event)}
    on.pointercancel={@gesture = :idle}
    on.pointerleave={@aim = none}
    on.click={click()}
  >
    <rect class="reach" y={-overhang} width={@width} height={@height}/>
    for y in 0..start.green.height {
      for x in 0..start.green.width {
        spot = Spot { x, y }
        <rect
          id="spot-{layout.name(spot)}"
          class="spot"
          class.held={held == spot}
          class.hovered={@hovered == spot}
          role="button"
          aria-label={words.contents(start, spot)}
          tabindex={if spot == @tab_stop { 0 } else { -1 }}
          x={x * spot_width + 2}
          y={y * spot_depth + 2}
          width={spot_width - 4}
          height={spot_depth - 4}
          rx="8"
          on.focus={@visited = spot}
          on.keydown={press_key(event, spot)}
          // A screen reader can click with no pointer.
          on.click={if @gesture == :idle { on.press(spot) }}
        />
      }
    }
  </g>
}

// The browser knows just what's painted at a point, and lists the nearest first.
fn spot_of_thing_at(pointer: PointerEvent) -> Spot? {
  for part in document.elements_from_point(pointer.client_x, pointer.client_y) {
    if part.closest("[data-stands-on]")?.get_attribute("data-stands-on") is some(name) {
      return layout.named(name)
    }
  }

  none
}
