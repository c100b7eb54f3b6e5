// The page while a dance is being called or watched.
import icons { Icon }
import ../game
import ../looking
import ../rules/commentary
import ../rules/programme
import ../rules/words
import ../sharing
import ../show
import ../stage/stage { Stage }
import ./call_pad { CallPad }
import ./friend { Friend }
import ./player { Player }
import ./remark { Remark }
import ./result { Challenge, Result }
import ./ribbon { Ribbon }
import ./roster { Roster }

pub view Dancing(on.browse) {
  <Heading/>
  <Scene/>
  <Desk on.browse={on.browse()}/>
}

view Heading() {
  <div class="heading">
    <div>
      <p class="eyebrow">
        if game.piece.number() is some(number) {
          "Dance {number} of {programme.pieces.size}"
        } else {
          "One of your dances"
        }
      </p>
      <h2 class="title">{game.piece.title}</h2>
    </div>
    <p class="tally">
      <strong>{game.current.history.size.with_noun("call", "calls")}</strong>
      <span>"par {game.piece.par}"</span>
    </p>
    <p class="advice">
      if game.piece.is_own() {
        <button class="small" on.click={sharing.copy_puzzle_link()}>
          <Icon name={icons.link}/>"Copy puzzle link"
        </button>
      } else {
        {game.piece.advice}
      }
    </p>
  </div>
}

view Scene() {
  <div class="scene">
    <Stage
      dance={show.at_playhead}
      is_moving={show.is_moving}
      considered={looking.previewed}
      has_trails={game.current.is_finished()}
    />
    <Ribbon dance={show.at_playhead}/>
  </div>
}

view Desk(on.browse) {
  live is_finished = game.current.is_finished()

  <div class="desk">
    if game.is_from_link {
      <Challenge/>
    } else if @is_finished {
      <Result on.browse={on.browse()}/>
    } else {
      <CallPad/>
    }
    <Remark usual={commentary.of(show.at_playhead)} hint={game.offered?.sentence()}>
      if not @is_finished {
        <button class="ghost" on.click={game.ask_for_hint()}>
          <Icon name={icons.lightbulb}/>"Hint"
        </button>
      }
    </Remark>
    if @is_finished {
      <Player/>
    } else {
      if game.friends_dance is some(sent) {
        <Friend remark="Your friend took {words.calls(sent.history.size)}."/>
      }
      <Roster dance={game.current}/>
      <p class="tip for-keys">
        "The arrow keys call the steps too. To see what a call would do, hold Shift with its "
        "arrow, Tab to it, rest the pointer on it or hold a finger on it."
      </p>
      <p class="tip for-fingers">
        "Tap a call to make it. To see what it would do, hold a finger on it. Lifting your finger "
        "then makes no call."
      </p>
    }
  </div>
}
