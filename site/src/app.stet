// A puzzle in which the player calls steps to morris dancers who lag by different counts.
import icons { Icon }
import site
import widgets/dialog
import widgets/toasts
import ./adding
import ./game
import ./keys
import ./looking
import ./making
import ./panels/call_pad { CallPad }
import ./panels/friend { Friend }
import ./panels/help_dialog { HelpDialog }
import ./panels/maker { Maker }
import ./panels/masthead { Masthead }
import ./panels/player { Player }
import ./panels/programme_dialog { ProgrammeDialog }
import ./panels/result { Challenge, Result }
import ./panels/ribbon { Ribbon }
import ./panels/roster { Roster }
import ./panels/working_dialog { WorkingDialog }
import ./rules/commentary
import ./rules/programme
import ./rules/words
import ./sharing
import ./show
import ./stage/stage { Stage }

const config = site.Config { base: "./" }

with adding.Pace = adding.FullSpeed {}

var is_browsing = false
var is_reading_help = false

view Page() {
  <div class="page" on.keydown={keys.press(event)} on.keyup={keys.release(event)}>
    <Masthead on.browse={@is_browsing = true} on.help={@is_reading_help = true}/>
    <main>
      if making.open is some(draft) {
        <Maker draft={draft}/>
      } else {
        <Heading/>
        <Scene/>
        <Desk/>
      }
    </main>
    <toasts.ToastList/>
    <dialog.ConfirmDialog/>
    if @is_reading_help { <HelpDialog on.close={@is_reading_help = false}/> }
    if @is_browsing { <ProgrammeDialog on.close={@is_browsing = false}/> }
    if adding.is_working { <WorkingDialog/> }
  </div>
}

view Scene() {
  <div class="scene">
    <Stage
      dance={show.at_playhead}
      is_moving={show.is_moving}
      considered={looking.previewed}
      has_trails={game.current.is_finished()}
    />
    <Ribbon dance={show.at_playhead}/>
  </div>
}

view Desk() {
  live is_finished = game.current.is_finished()

  <div class="desk">
    if game.is_from_link {
      <Challenge/>
    } else if @is_finished {
      <Result on.browse={@is_browsing = true}/>
    } else {
      <CallPad/>
    }
    <Remarks/>
    if @is_finished {
      <Player/>
    } else {
      if game.friends_dance is some(sent) {
        <Friend remark="Your friend took {words.calls(sent.history.size)}."/>
      }
      <Roster dance={game.current}/>
      <p class="tip for-keys">
        "The arrow keys call the steps too. To see what a call would do, hold Shift with its "
        "arrow, Tab to it, rest the pointer on it or hold a finger on it."
      </p>
      <p class="tip for-fingers">
        "Tap a call to make it. To see what it would do, hold a finger on it. Lifting your finger "
        "then makes no call."
      </p>
    }
  </div>
}

view Remarks() {
  <div class="remarks">
    <p class="commentary" role="status" class.hint={game.offered is not none}>
      {game.offered?.sentence() else commentary.of(show.at_playhead)}
    </p>
    if not game.current.is_finished() {
      <button class="ghost" on.click={game.ask_for_hint()}>
        <Icon name={icons.lightbulb}/>"Hint"
      </button>
    }
  </div>
}

view Heading() {
  <div class="heading">
    <div>
      <p class="eyebrow">
        if game.piece.number() is some(number) {
          "Dance {number} of {programme.pieces.size}"
        } else {
          "One of your dances"
        }
      </p>
      <h2 class="title">{game.piece.title}</h2>
    </div>
    <p class="tally">
      <strong>{game.current.history.size.with_noun("call", "calls")}</strong>
      <span>"par {game.piece.par}"</span>
    </p>
    <p class="advice">
      if game.piece.is_own() {
        <button class="small" on.click={sharing.copy_puzzle_link()}>
          <Icon name={icons.link}/>"Copy puzzle link"
        </button>
      } else {
        {game.piece.advice}
      }
    </p>
  </div>
}
