// The history of calls, with each dancer under the one that their lag points to.
import ../rules/cast
import ../rules/dance { Dance }
import ../rules/words
import ./call_icon { CallIcon }
import ./token { Token }

pub view Ribbon(dance: Dance) {
  longest_lag = dance.dancers.map(dancer => dancer.lag).max() else 0

  <div class="ribbon">
    <p class="caption">
      <strong>"The calls so far"</strong>
      "Each dancer stands under the call that they’ll do next."
    </p>

    // While this has the focus, left and right scroll it in place of calling a turn. Only Tab gives
    // it the focus, so that a stray click doesn't take those keys from the caller.
    <ol
      aria-label="The calls, latest first"
      tabindex="0"
      on.keydown.left={event.stop_propagation()}
      on.keydown.right={event.stop_propagation()}
      on.mousedown={event.prevent_default()}
    >
      for lag in 0..=max(dance.history.size, longest_lag) { <Column dance={dance} lag={lag}/> }
    </ol>
  </div>
}

view Column(dance: Dance, lag: Int) {
  <li data-lag={lag}>
    match dance.cue(lag) {
      :follows_caller => <span class="tile next">
        if dance.is_finished() { "end" } else { "next" }
      </span>
      :waits => <span class="tile">"wait"</span>
      :repeats(call) => <span class="tile called" key={dance.history.size}>
        <small>"{dance.history.size + 1 - lag}"</small>
        <CallIcon call={call}/>
        <span class="sr-only">{call.label}</span>
      </span>
    }
    <span class="tokens">
      for i, dancer in dance.dancers if dancer.lag == lag key i { <Token member={cast.member(i)}/> }
    </span>
    <small>
      if dance.dancers.any(dancer => dancer.lag == lag) { {words.lag(lag)} }
    </small>
  </li>
}
