// How well the dance went, and what to do next.
import ../game
import ../rules/award
import ../rules/words
import ../saved
import ../sharing
import ./friend { Friend }
import ./rosette { Rosette }

pub view Result(on.browse) {
  var is_ready = false

  // These buttons appear where the calls were, so one click too many mustn't land on them.
  task get_ready {
    await sleep(600ms)
    @is_ready = true
  }

  count = game.current.history.size

  <section class="result panel">
    <div class="verdict">
      <Rosette award={award.earned(count, game.piece.par)}/>
      <div>
        <h3>"Danced in {words.calls(count)}"</h3>
        <p>
          if count == game.piece.par {
            "Perfect. It can’t be done in fewer."
          } else {
            "That’s {count - game.piece.par} over par. Gold is for {game.piece.par}."
          }
        </p>
      </div>
    </div>
    <fieldset class="choices" disabled={not @is_ready}>
      if game.piece.next(saved.own_pieces) is some(next) {
        <button class="primary" on.click={game.open(next)}>"Next dance"</button>
      } else {
        <button class="primary" on.click={on.browse()}>"Your rosettes"</button>
      }
      <button on.click={game.obey(:start_again)}>"Start again"</button>
      <button on.click={sharing.copy_link()}>"Copy link"</button>
      if game.is_finished_by_change { <button on.click={game.obey(:undo)}>"Undo"</button> }
    </fieldset>
    if game.friends_dance is some(sent) {
      <fieldset disabled={not @is_ready}>
        <Friend remark={words.against_friend(count, sent.history.size)}/>
      </fieldset>
    }
  </section>
}

// This takes the result's place when the dance came in a link.
pub view Challenge() {
  <section class="result panel">
    <h3>"A friend danced this in {words.calls(game.current.history.size)}"</h3>
    <p>"Watch how they did it, or see if you can match it first."</p>
    <div class="choices">
      <button class="primary" on.click={game.obey(:start_again)}>"Try it yourself"</button>
      if game.has_attempt {
        <button on.click={game.return_to_attempt()}>"Back to your dance"</button>
      }
    </div>
  </section>
}
