// A dance that's half called is the player's work, and only they may take its calls away.
import random
import test_tabs { BrowserTab, wait }
import ./helpers/acting { call_out, choose, halfway_to_gold, open_muted }
import ./helpers/reading { dancers, letters_called, tally }
import ./rules/answers { called, shortest }
import ./rules/calls { Call }
import ./rules/model { model_of }
import ./rules/programme

with test_tabs

test "a half-called dance is still there after a look at the best, another dance or a link" {
  tab = halfway_to_gold()
  match each("best", "other", "link", "reload") {
    "best" => choose(tab, "Watch your best Shepherd’s Hey")
    "other" => choose(tab, "Trunkles")
    "link" => tab.visit("/?dance=shepherds-hey&calls=HHHR")
    else => tab.reload()
  }

  wait(10s)
  choose(tab, "Shepherd’s Hey")
  expect tally(tab) == "3 calls, par 4" and dancers(tab) == "4,4> 3,3v 2,3v"
}

// With only two pieces, the player often comes back to one that they left.
type Which = first | second

type Move =
  | call(Call)
  | undo
  | start_again
  | choose(Which)
  | watch_best(Which)
  | follow_link(Which)
  | reload

fn draw_moves(seed: Int) -> List<Move> {
  var rng = random.new(seed), moves = List<Move>()
  for _ in 0..24 {
    which = Which.all[rng.below(2)]
    moves.push(match rng.below(12) {
      0 | 1 => :undo
      2 => :start_again
      3 | 4 => :choose(which)
      5 => :watch_best(which)
      6 => :follow_link(which)
      7 => :reload
      else => :call(Call.all[rng.below(4)])
    })
  }

  moves
}

// What the player has called in each piece, and what Undo would go back through in this one.
type Player {
  letters: List<Text> = ["", ""],
  at: Which = :first,
  past: List<Text> = [],
  watched: Which? = none,
}

fn Player.has_finished(self) -> Bool {
  model_of(programme.pieces[Int(@at)].figure, @letters[Int(@at)]).is_over()
}

fn Player.come_to(edit self, which: Which) {
  @at = which
  @watched = none
  if @has_finished() { @letters[Int(which)] = "" }
  letters = @letters[Int(which)]
  @past = List.filled_by(letters.size, count => "{letters[..count]}")
}

fn Player.change_to(edit self, letters: Str) {
  if letters != @letters[Int(@at)] { @past.push(replace(edit @letters[Int(@at)], letters)) }
}

fn Player.make(edit self, move: Move) {
  match move {
    :call(call) => if @watched is none and not @has_finished() {
      @change_to(@letters[Int(@at)] + call.letter)
    }
    :undo => if @watched is none and @past.pop() is some(earlier) { @letters[Int(@at)] = earlier }
    :start_again => {
      if @watched is some(which) { @come_to(which) }
      @change_to("")
    }
    :choose(which) => if which != @at or @watched is not none or @has_finished() { @come_to(which) }
    :watch_best(which) | :follow_link(which) => @watched = which
    :reload => @come_to(@watched else @at)
  }
}

fn make_in(tab: BrowserTab, move: Move) {
  match move {
    :call(call) => tab.press(["up", "down", "left", "right"][Int(call)])
    :undo => tab.press("z")
    :start_again => tab.press("r")
    :choose(which) => choose(tab, programme.pieces[Int(which)].title)
    :watch_best(which) => choose(tab, "Watch your best {programme.pieces[Int(which)].title}")
    :follow_link(which) =>
      tab.visit("/?dance={programme.pieces[Int(which)].id}&calls={shortest[Int(which)]}")
    :reload => tab.reload()
  }
}

test "wherever the player goes, each piece keeps its calls, and they can be undone" {
  set_time_limit(120s)
  seed = each(0..10)
  tab = open_muted()
  tab.store(
    :local,
    "dancers-a-beat-behind",
    `{"best":{"shepherds-hey":"HHHR","country-gardens":"HLHL"}}`,
  )

  // The player starts at a finish or one call from it, and ends by going back to both pieces.
  opening = called(if seed % 2 == 0 { "HHH" } else { "HHHR" }).map(call => Move.call(call))
  closing: List<Move> = [:choose(:second), :undo, :choose(:first), :undo]
  var player = Player {}
  for move in opening + draw_moves(seed) + closing {
    make_in(tab, move)
    player.make(move)
    expect tab.is_visible("Dance {Int(player.watched else player.at) + 1} of 12")
    if player.watched is none { expect letters_called(tab) == player.letters[Int(player.at)] }
  }
}

test "starting again from a best or a link can be undone, back to the player's own calls" {
  tab = halfway_to_gold()
  if each(true, false) {
    choose(tab, "Watch your best Shepherd’s Hey")
    wait(1s)
    tab.click("Start again")
  } else {
    tab.visit("/?dance=shepherds-hey&calls=HHHR")
    tab.click("Try it yourself")
  }

  expect tally(tab) == "0 calls, par 4"
  tab.press("z")
  expect tally(tab) == "3 calls, par 4"
}

test "each tab comes back to its own calls" {
  (one, other) = (open_muted(), open_muted())
  call_out(one, "HH")
  call_out(other, "L")
  for tab in [one, other] { tab.reload() }
  expect tally(one) == "2 calls, par 4" and tally(other) == "1 call, par 4"
}

test "with storage full, each piece keeps its calls while the page is open" {
  tab = open_muted()
  tab.set_storage_full(true)
  call_out(tab, "HH")
  choose(tab, "Trunkles")
  call_out(tab, "L")
  choose(tab, "Shepherd’s Hey")
  expect tally(tab) == "2 calls, par 4"
}

test "a saved attempt that can't be read starts afresh" {
  tab = open_muted()
  text = each(`{"letters":{"shepherds-hey":"H?"}}`, "nonsense")
  tab.store(:session, "dancers-a-beat-behind.attempts", text)
  tab.reload()
  call_out(tab, "H")
  tab.reload()
  expect tally(tab) == "1 call, par 4"
}
