// The controls that lie over a green that's being set out. The mouse and fingers go by what the
// picture shows, and the keyboard and screen readers by a grid of buttons.
import ../rules/green { Spot }
import ../rules/setup { Setup }
import ./aim { Aim }
import ./gesture { Gesture }
import ./spot_grid { SpotGrid }

// `held` is the spot of a dancer who is being moved, and `is_placing` says that a press would put
// something down. A drag is sent as where it began and ended.
pub view Spots(start: Setup, held: Spot?, is_placing: Bool, on.press: Spot, on.drag: (Spot, Spot)) {
  var gesture = Gesture.idle
  var mouse: Aim? = none
  live hovered = @mouse?.spot(is_placing or @gesture is :dragging(_))

  // A finger that moves is left to scroll the page.
  fn follow(pointer: PointerEvent) {
    if pointer.touch { return }
    now = aim.of(pointer, start.green)
    @mouse = now
    @gesture.follow(pointer, now, start)
  }

  fn let_go(pointer: PointerEvent) {
    follow(pointer)
    from = @gesture.let_go() else return
    if aim.spot_under(pointer, start.green) is some(to) { on.drag((from, to)) }
  }

  // A click on a button comes here and then bubbles to `click_picture`, and only one of them
  // presses. This one does if no pointer is at work, as when a screen reader clicks.
  fn click_button(spot: Spot) {
    if @gesture == :idle { on.press(spot) }
  }

  // This one presses only if a pointer came down, and by what it was aimed at.
  fn click_picture() {
    spot = @gesture.click()?.spot(is_placing) else return
    on.press(spot)

    // Escape and the arrow keys go on from there.
    spot_grid.focus(spot)
  }

  (width, height) = aim.reach(start.green)

  // Having both on.pointerdown and on.pointermove, this follows a drag beyond its edges.
  <g
    role="presentation"
    class.aiming={@hovered is not none}
    on.pointerdown={@gesture.press(event, aim.of(event, start.green))}
    on.pointermove={follow(event)}
    on.pointerup={let_go(event)}
    on.pointercancel={@gesture = :idle}
    on.pointerleave={@mouse = none}
    on.click={click_picture()}
  >
    <rect class="reach" y={-aim.overhang} width={width} height={height}/>
    <SpotGrid
      start={start}
      held={held}
      hovered={@hovered}
      on.press={on.press(value)}
      on.click={click_button(value)}
    />
  </g>
}
