// Copying a link, and following the one in the address. rules/link.stet has their form.
import browser
import router
import widgets/toasts
import ./adding
import ./game
import ./rules/link

pub action copy_link() {
  skip if running

  await copy_query(
    link.result_query(game.piece, game.current.history),
    "A friend can watch your dance, or try to match it.",
  )
}

pub action copy_puzzle_link() {
  skip if running

  await copy_query(link.puzzle_query(game.piece), "It has the puzzle, and no answer.")
}

fn copy_query(query: Str, remark: Str) {
  address = "{window.origin}{Window.address().cut('#').0.cut('?').0}?{query}"
  if await Clipboard.write(address) {
    toasts.show("Link copied. {remark}", kind: :success)
  } else {
    toasts.show("This browser wouldn’t copy the link. Here it is: {address}", duration: 0s)
  }
}

task follow_link {
  arrived = link.in_address(name => router.query(name)) else return

  // The link is used once, or a reload would drag the player back from a later piece.
  router.replace("?")
  contents = arrived.contents() catch refusal {
    toasts.show(refusal.sentence, kind: :warning)
    return
  }

  match contents {
    :named_result(piece, finish) => game.receive(piece, finish)
    :puzzle_result(sent, finish) => adding.add(sent, :result_link(finish.history))
    :puzzle_alone(sent) => adding.add(sent, :puzzle_link)
  }
}
