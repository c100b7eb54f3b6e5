// A button over each spot of a green that's being set out. Tab stops at just one of them, and the
// arrow keys go to the others.
import ../rules/green { Facing, Pose, Spot }
import ../rules/setup { Setup }
import ../rules/words
import ./layout { spot_depth, spot_width }

table facing_of(key: Str) -> Facing? {
  "ArrowUp"    => :north
  "ArrowDown"  => :south
  "ArrowLeft"  => :west
  "ArrowRight" => :east
  else         => none
}

pub fn focus(spot: Spot) { Window.focus("spot-{layout.name(spot)}") }

// `on.press` is for Enter or Space.
pub view SpotGrid(start: Setup, held: Spot?, hovered: Spot?, on.press: Spot, on.click: Spot) {
  var visited = Spot { x: 0, y: 0 }
  live tab_stop = if start.holds(@visited) { @visited } else { Spot { x: 0, y: 0 } }

  fn press_key(key: KeyEvent, spot: Spot) {
    if key.alt or key.ctrl or key.meta { return }
    if key.key is "Enter" | " " {
      key.prevent_default()
      if not key.repeat { on.press(spot) }
    } else if facing_of(key.key) is some(facing) {
      key.prevent_default()
      next = Pose { spot, facing }.ahead()
      if start.holds(next) { focus(next) }
    }
  }

  for y in 0..start.green.height {
    for x in 0..start.green.width {
      spot = Spot { x, y }
      <rect
        id="spot-{layout.name(spot)}"
        class="spot"
        class.held={held == spot}
        class.hovered={hovered == spot}
        role="button"
        aria-label={words.contents(start, spot)}
        tabindex={if spot == @tab_stop { 0 } else { -1 }}
        x={x * spot_width + 2}
        y={y * spot_depth + 2}
        width={spot_width - 4}
        height={spot_depth - 4}
        rx="8"
        on.focus={@visited = spot}
        on.keydown={press_key(event, spot)}
        on.click={on.click(spot)}
      />
    }
  }
}
