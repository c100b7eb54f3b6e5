// A button over each spot of a green that's being set out. Tab stops at just one of them, and the
// arrow keys go to the others.
import ../rules/green { Facing, Pose, Spot }
import ../rules/setup { Setup }
import ../rules/words
import ./layout { spot_depth, spot_width }

table facing_of(key: Str) -> Facing? {
  "ArrowUp"    => :north
  "ArrowDown"  => :south
  "ArrowLeft"  => :west
  "ArrowRight" => :east
  else         => none
}

// A press becomes a drag once the pointer has gone somewhere else, even if it then comes back.
type Gesture = idle | pressing(from: Spot) | dragging(from: Spot) | dropped

// `held` is the spot of a dancer who is being moved. A drag is sent as where it began and ended.
pub view Spots(start: Setup, held: Spot?, on.press: Spot, on.sweep: (Spot, Spot)) {
  var visited = Spot { x: 0, y: 0 }
  var gesture = Gesture.idle
  var hovered: Spot? = none
  live width = start.green.width * spot_width
  live depth = start.green.height * spot_depth
  live tab_stop = if start.holds(@visited) { @visited } else { Spot { x: 0, y: 0 } }

  fn press_key(key: KeyEvent, spot: Spot) {
    if key.alt or key.ctrl or key.meta { return }
    if key.key is "Enter" | " " {
      key.prevent_default()
      if not key.repeat { on.press(spot) }
    } else if facing_of(key.key) is some(facing) {
      key.prevent_default()
      next = Pose { spot, facing }.ahead()
      if start.holds(next) { Window.focus("spot-{next.x}-{next.y}") }
    }
  }

  fn spot_under(pointer: PointerEvent) -> Spot? {
    across = try (pointer.x / pointer.width * F64(@width)).floor().to_int()
    down = try (pointer.y / pointer.height * F64(@depth)).floor().to_int()
    layout.spot_at(start.green, across, down)
  }

  fn begin(pointer: PointerEvent) {
    @gesture = :idle
    if pointer.button == 0 and spot_under(pointer) is some(from) { @gesture = :pressing(from) }
  }

  // A finger that moves is left to scroll the page.
  fn follow(pointer: PointerEvent) {
    if pointer.touch { return }
    @hovered = spot_under(pointer)
    if @gesture is :pressing(from) and @hovered != from { @gesture = :dragging(from) }
  }

  fn let_go(pointer: PointerEvent) {
    follow(pointer)
    :dragging(from) = @gesture else return
    @gesture = :dropped
    if spot_under(pointer) is some(to) { on.sweep((from, to)) }
  }

  fn click() {
    if @gesture is :pressing(from) { on.press(from) }
    @gesture = :idle
  }

  // Having both on.pointerdown and on.pointermove, this follows a drag beyond its edges.
  <g
    role="presentation"
    on.pointerdown={begin(event)}
    on.pointermove={follow(event)}
    on.pointerup={let_go(event)}
    on.pointercancel={@gesture = :idle}
    on.pointerleave={@hovered = none}
    on.click={click()}
  >
    <rect class="reach" width={@width} height={@depth}/>
    for y in 0..start.green.height {
      for x in 0..start.green.width {
        spot = Spot { x, y }
        <rect
          id="spot-{x}-{y}"
          class="spot"
          class.held={held == spot}
          class.hovered={@hovered == spot}
          role="button"
          aria-label={words.contents(start, spot)}
          tabindex={if spot == @tab_stop { 0 } else { -1 }}
          x={x * spot_width + 2}
          y={y * spot_depth + 2}
          width={spot_width - 4}
          height={spot_depth - 4}
          rx="8"
          on.focus={@visited = spot}
          on.keydown={press_key(event, spot)}
          // A screen reader can click with no pointer.
          on.click={if @gesture == :idle { on.press(spot) }}
        />
      }
    }
  </g>
}
