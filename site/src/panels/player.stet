// The controls for watching a finished dance.
import icons { Icon }
import ../game
import ../show
import ./score { Score }

pub view Player() {
  live beat = show.at_playhead.history.size
  live length = game.current.history.size

  <section class="player panel">
    <header>
      <h3>"The whole dance"</h3>
      <p class="position">"Beat {@beat} of {@length}"</p>
    </header>
    <div class="transport">
      <button on.click={show.toggle()}>
        if show.is_playing {
          <Icon name={icons.pause}/>"Pause"
        } else {
          <Icon name={icons.play}/>"Watch"
        }
      </button>
      <input
        type="range"
        aria-label="Beat"
        min="0"
        max={@length}
        value={@beat}
        on.input={show.seek(value)}
      />
    </div>
    // A friend's steps are only written out as far as they've been watched.
    <Score
      dance={if game.is_from_link { show.at_playhead } else { game.current }}
      playhead={@beat}
    />
  </section>
}
