// Links that carry a dance. One of the twelve is named, as in ?dance=trunkles&check=…&calls=HHLHHL.
// One of the player's own is written out, as ?puzzle=…, and has calls only if it's from a result.
import browser
import router
import widgets/toasts
import ./adding
import ./game
import ./rules/calls
import ./rules/finishes
import ./rules/link
import ./rules/programme { Piece }
import ./rules/puzzle

pub action copy_link() {
  skip if running

  // The check comes first, or a link that's cut short would pass for an older one, which has none.
  letters = calls.write(game.current.history)
  await copy_query(
    "{query_for(game.piece)}&check={link.check_of(letters)}&calls={letters}",
    "A friend can watch your dance, or try to match it.",
  )
}

pub action copy_puzzle_link() {
  skip if running

  await copy_query(query_for(game.piece), "It has the puzzle, and no answer.")
}

fn query_for(piece: Piece) -> Text {
  if piece.is_own() { "puzzle={link.write(puzzle.of(piece))}" } else { "dance={piece.id}" }
}

fn copy_query(query: Str, remark: Str) {
  address = "{window.origin}{Window.address().cut('#').0.cut('?').0}?{query}"
  if await Clipboard.write(address) {
    toasts.show("Link copied. {remark}", kind: :success)
  } else {
    toasts.show("This browser wouldn’t copy the link. Here it is: {address}", duration: 0s)
  }
}

task follow_link {
  (id, written, letters) = (router.query("dance"), router.query("puzzle"), router.query("calls"))
  if id is none and written is none { return }

  is_damaged = router.query("check") is some(check) and check != link.check_of(letters else "")

  // The link is used once, or a reload would drag the player back from a later piece.
  router.replace("?")
  if is_damaged {
    refuse(damaged)
  } else if written is some(text) {
    follow_puzzle(text, letters)
  } else if id is some(name) {
    follow_named(name, letters else "")
  }
}

const damaged = "That link is damaged. Ask for it to be sent again."
const unfinished = "That link doesn’t hold a finished dance."
const out_of_bounds = "That link’s dance breaks the rules for making one."

fn follow_named(id: Str, letters: Str) {
  piece = programme.find(id) else return refuse(unfinished)
  game.receive(piece, finishes.finished_dance(piece, letters) else return refuse(unfinished))
}

fn follow_puzzle(written: Str, letters: Text?) {
  sent = link.read(written) else return refuse(damaged)
  figure = sent.figure() else return refuse(out_of_bounds)
  if not puzzle.is_title(sent.title) { return refuse(out_of_bounds) }
  answer = letters else return adding.add(sent, :puzzle_link)
  finish = finishes.finish_of(figure, answer) else return refuse(unfinished)
  adding.add(sent, :result_link(finish.history))
}

fn refuse(reason: Str) { toasts.show(reason, kind: :warning) }
