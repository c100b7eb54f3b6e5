// The buttons that call the steps, laid out like the arrow keys.
import icons { Icon }
import ../game
import ../rules/calls { Call }
import ./call_icon { CallIcon }

pub view CallPad() {
  <div class="pad" role="group" aria-label="Calls">
    for call in Call.all {
      <button
        class="call call-{call.name}"
        on.click={game.call(call)}
        on.pointerenter={game.consider(call)}
        on.pointerleave={game.consider(none)}
      >
        <CallIcon call={call}/>
        {call.label}
      </button>
    }
    <button class="undo" disabled={not game.can_undo} on.click={game.take_back()}>
      <Icon name={icons.delete}/>"Undo"
    </button>
    <button class="again" disabled={game.current.history.is_empty()} on.click={game.start_again()}>
      <Icon name={icons.skip_back}/>"Start again"
    </button>
  </div>
}
