// The buttons that call the steps, laid out like the arrow keys.
import ../game
import ../rules/calls { Call }
import ./call_icon { CallIcon }

pub view CallPad() {
  <div class="pad" role="group" aria-label="Calls">
    for call in Call.all {
      <button class="call call-{call.name}" on.click={game.call(call)}>
        <CallIcon call={call}/>
        {call.label}
      </button>
    }
  </div>
}
