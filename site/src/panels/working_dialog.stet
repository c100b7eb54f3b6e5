// Says that par is being worked out, once that has taken a second.
import widgets/dialog
import ../adding

pub view WorkingDialog() {
  var is_slow = false

  task wait_a_second {
    await sleep(1s)
    @is_slow = true
  }

  if not @is_slow { return }
  <dialog.AlertDialog aria-label="Working out par" on.close={adding.cancel()}>
    <div class="row">
      <span class="spinner"></span>
      <p role="status">"Working out par…"</p>
      <button class="end" on.click={adding.cancel()}>"Cancel"</button>
    </div>
  </dialog.AlertDialog>
}
