// Links that carry a finished dance, as in ?dance=trunkles&calls=HHLHHL.
import browser
import router
import widgets/toasts
import ./game
import ./rules/calls
import ./rules/programme
import ./rules/progress

pub action copy_link() {
  skip if running

  page = window.origin + Window.address().cut('#').0.cut('?').0
  link = "{page}?dance={game.piece.id}&calls={calls.write(game.current.history)}"
  if await Clipboard.write(link) {
    toasts.show("Link copied. A friend can watch your dance, or try to match it.", kind: :success)
  } else {
    toasts.show("This browser wouldn’t copy the link. Here it is: {link}", duration: 0s)
  }
}

task follow_link {
  id = router.query("dance") else return
  letters = router.query("calls") else ""

  // The link is used once, or a reload would drag the player back from a later piece.
  router.replace("?")
  if programme.find(id) is some(piece) and progress.finished_dance(piece, letters) is some(sent) {
    game.receive(piece, sent)
  } else {
    toasts.show("That link doesn’t hold a finished dance.", kind: :warning)
  }
}
