// The history of calls, with each dancer under the one that their lag points to.
import page
import widgets/list_keys
import ../caller
import ../changing
import ../rules/calls { Call }
import ../rules/cast
import ../rules/dance { Dance }
import ../rules/edges { Edge, Stretch }
import ../rules/words
import ./call_icon { CallIcon }
import ./offer_menu { OfferMenu }
import ./token { Token }

pub view Ribbon(dance: Dance) {
  // How far the ribbon has been scrolled back, in pixels.
  var scrolled = 0.0

  longest_lag = dance.dancers.map(dancer => dancer.lag).max() else 0

  <div id="ribbon" class="ribbon" tabindex="-1">
    <p class="caption">
      <strong>"The calls so far"</strong>
      "Each dancer stands under the call that they’ll do next."
    </p>
    <div class="frame">
      // While this has the focus, left and right scroll it in place of calling a turn. Only Tab
      // gives it the focus, so that a stray click doesn't take those keys from the caller.
      <ol
        aria-label="The calls, latest first"
        tabindex="0"
        on.keydown.left={event.stop_propagation()}
        on.keydown.right={event.stop_propagation()}
        on.mousedown={event.prevent_default()}
        on.scroll={@scrolled = -event.left}
      >
        for lag in 0..=max(dance.history.size, longest_lag) { <Column dance={dance} lag={lag}/> }
      </ol>
      if longest_lag >= columns_that_fit or @scrolled > 0.0 {
        <OutOfView lags={dance.dancers.map(dancer => dancer.lag)} scrolled={@scrolled}/>
      }
    </div>
    if changing.offer is some(offer) { <OfferMenu offer={offer}/> }
  </div>
}

// The narrowest phone shows this many, so until someone is past them there's nothing to measure.
const columns_that_fit = 4

view OutOfView(lags: [Int], scrolled: F64) {
  var frame: page.Rect? = none
  var column: page.Rect? = none

  task measure_frame { await page.watch_rect(".ribbon ol", box => @frame = box) }
  task measure_column { await page.watch_rect(".ribbon li", box => @column = box) }

  (some(width), some(step)) = (@frame?.width, @column?.width) else return
  shown = Stretch { from: scrolled / step, to: (scrolled + width) / step }

  for edge in Edge.all {
    hidden = edges.beyond(edge, shown, lags)
    if hidden.is_empty() { continue }

    // A screen reader has all of the ribbon, however it's scrolled.
    <div class="edge {edge.name}" style.width="{edges.list_width * step}px" aria-hidden="true">
      for i in hidden {
        <p style.background-color={cast.member(i).color}>
          <strong>{cast.member(i).initial}</strong>" {words.lag(lags[i])}"
        </p>
      }
    </div>
  }
}

view Column(dance: Dance, lag: Int) {
  <li data-lag={lag}>
    match dance.cue(lag) {
      :follows_caller => <span class="tile next">
        if dance.is_finished() { "end" } else { "next" }
      </span>
      :waits => <span class="tile">"wait"</span>
      :repeats(call) => <Called
        index={dance.history.size - lag}
        count={dance.history.size}
        call={call}
        key={dance.history.size}
      />
    }
    <span class="tokens">
      for i, dancer in dance.dancers if dancer.lag == lag key i { <Token member={cast.member(i)}/> }
    </span>
    <small>
      if dance.dancers.any(dancer => dancer.lag == lag) { {words.lag(lag)} }
    </small>
  </li>
}

// Tab stops only at the latest, since there may be hundreds. The arrows lead to the others.
view Called(index: Size, count: Size, call: Call) {
  fn move_focus(key: KeyEvent) {
    if key.shift or key.alt or key.ctrl or key.meta { return }
    move = list_keys.move_for(key.key, :row) else return
    key.prevent_default()
    if list_keys.item_after(move, index, count, :stop, _ => true) is some(next) {
      Window.focus("call-{next}")
    }
  }

  <button
    id="call-{index}"
    class="plain tile called"
    tabindex={if index == count - 1 { 0 } else { -1 }}
    disabled={not caller.is_calling}
    aria-label="Call {index + 1}: {call.label}"
    aria-haspopup="menu"
    aria-expanded={changing.offer?.index == index}
    on.click={changing.open(index, call)}
    on.keydown={move_focus(event)}
    on.focus={Window.scroll_into_view("call-{index}")}
  >
    <small>"{index + 1}"</small>
    <CallIcon call={call}/>
  </button>
}
