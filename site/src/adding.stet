// Adding a dance to the player's own, which may mean a wait for its par.
import worker
import widgets/toasts
import ./game
import ./making
import ./rules/calls { Call }
import ./rules/dance
import ./rules/programme { Piece }
import ./rules/puzzle { Puzzle }
import ./saved

pub type Origin = draft | puzzle_link | result_link(finish: List<Call>)

// Adds the dance and opens it. Nothing changes until its par is known.
pub action add(offered: Puzzle, from: Origin) {
  restart if running

  (piece, is_new) = await find_or_add(offered) else {
    toasts.show("That dance can’t be finished in 1 to {puzzle.most_calls} calls.", kind: :warning)
    return
  }

  if not is_new {
    toasts.show("You already have that dance, as “{piece.title}”.")
  }

  match from {
    :draft => {
      making.note_kept(offered)
      game.open(piece)
    }
    :puzzle_link => game.open(piece)
    :result_link(finish) => game.receive(piece, dance.replay(piece.figure, finish))
  }
}

pub live is_working = add.running

pub fn cancel() { add.stop() }

fn find_or_add(offered: Puzzle) -> (Piece, Bool)? {
  if saved.twin_of(try offered.figure()) is some(twin) { return (twin, false) }
  await sleep(Pace.delay())

  // A page that has gone offline may be unable to load a worker.
  solved = await worker.run(() => puzzle.solve(offered)) else puzzle.solve(offered)
  saved.add(try solved)
}

// A test's worker always answers in 10 ms, so a test of a slow device adds its wait through this.
pub port Pace {
  delay() -> Duration
}

pub data FullSpeed {}

pub FullSpeed is Pace {
  fn delay(self) -> Duration { 0s }
}
