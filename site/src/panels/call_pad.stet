// The buttons that call the steps, laid out like the arrow keys.
import icons { Icon }
import ../caller
import ../keys
import ../looking
import ../rules/calls { Call }
import ./call_icon { CallIcon }

pub view CallPad() {
  <div class="pad" role="group" aria-label="Calls">
    for call in Call.all { <CallButton call={call}/> }
    <button class="undo" disabled={not caller.can_undo} on.click={caller.obey(:undo)}>
      <Icon name={icons.delete}/>"Undo"
    </button>
    <button class="again" disabled={not caller.has_calls} on.click={caller.obey(:start_again)}>
      <Icon name={icons.skip_back}/>"Start again"
    </button>
  </div>
}

// A finger that stays down this long previews the call, and doesn't make it.
const shortest_hold = 500ms

view CallButton(call: Call) {
  // The ids of the fingers that are on the button, and when the first came down.
  var fingers = List<Int>()
  var landed_at = 0.0

  // These last until the next press, as a browser's menu or click may come after the finger lifts.
  var is_by_finger = false
  var is_hold = false

  fn press(pointer: PointerEvent) {
    keys.stop_tabbing()
    if @fingers.is_empty() {
      @landed_at = pointer.time_stamp
      @is_by_finger = pointer.touch
      @is_hold = false
    }

    if pointer.touch { @fingers.push(pointer.id) }
  }

  task preview_once_held {
    run while not @fingers.is_empty()

    await sleep(shortest_hold)
    @is_hold = true
    looking.begin(:finger, call)
  }

  // A touch that's interrupted is heard to leave the button, and ends here too.
  fn lift(pointer: PointerEvent) {
    @fingers.remove(@fingers.find(pointer.id) else return)
    if not @fingers.is_empty() { return }

    // The events' own times decide, since a busy page's timer may be late.
    @is_hold = pointer.time_stamp - @landed_at >= F64(shortest_hold.ms())
    looking.end(:finger, call)
  }

  <button
    class="call call-{call.name}"
    // A click that comes from the keyboard has a count of 0.
    on.click={if not @is_hold or event.click_count == 0 { caller.obey(:call(call)) }}
    on.pointerenter={if not event.touch { looking.begin(:mouse, call) }}
    on.pointerleave={if event.touch { lift(event) } else { looking.end(:mouse, call) }}
    on.pointerdown={press(event)}
    on.pointerup={lift(event)}
    // A swipe may scroll the page, but a held finger that wanders keeps its preview.
    on.touchmove={if @is_hold { event.prevent_default() }}
    on.contextmenu={if @is_by_finger { event.prevent_default() }}
    on.focus={if keys.is_tabbing { looking.begin(:tab_key, call) }}
    on.blur={looking.end(:tab_key, call)}
  >
    <CallIcon call={call}/>
    {call.label}
  </button>
}
