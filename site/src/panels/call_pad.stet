// The buttons that call the steps, laid out like the arrow keys.
import icons { Icon }
import ../game
import ../keys
import ../looking
import ../rules/calls { Call }
import ./call_icon { CallIcon }

pub view CallPad() {
  <div class="pad" role="group" aria-label="Calls">
    for call in Call.all { <CallButton call={call}/> }
    <button class="undo" disabled={not game.can_undo} on.click={game.take_back()}>
      <Icon name={icons.delete}/>"Undo"
    </button>
    <button class="again" disabled={game.current.history.is_empty()} on.click={game.start_again()}>
      <Icon name={icons.skip_back}/>"Start again"
    </button>
  </div>
}

view CallButton(call: Call) {
  <button
    class="call call-{call.name}"
    on.click={game.call(call)}
    on.pointerenter={looking.begin(:mouse, call)}
    on.pointerleave={looking.end(:mouse, call)}
    on.pointerdown={keys.stop_tabbing()}
    on.focus={if keys.is_tabbing { looking.begin(:tab_key, call) }}
    on.blur={looking.end(:tab_key, call)}
  >
    <CallIcon call={call}/>
    {call.label}
  </button>
}
