// The way to make the shown position the present.
import widgets/dialog
import ../state/saved
import ../state/session
import ../state/shown

pub view PlayFromHere() {
  var is_asking = false

  // The game may go on while the question is open, so this has to follow it.
  dropped = saved.record.moves.size - shown.record.moves.size

  <button class="primary small" on.click={@is_asking = true}>"Play from here"</button>
  if @is_asking {
    <dialog.AlertDialog aria-label="Play from here?" on.close={@is_asking = false}>
      <form on.submit={session.play_from_here()}>
        <h2>"Play from here?"</h2>
        <p>"{dropped.with_noun("move", "moves")} will be dropped for good."</p>
        <footer>
          <button type="button" autofocus on.click={@is_asking = false}>"Cancel"</button>
          <button class="danger">"Drop and play"</button>
        </footer>
      </form>
    </dialog.AlertDialog>
  }
}
