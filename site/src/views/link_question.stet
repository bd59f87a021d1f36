// Asks before a link drops a move of the saved duel.
import widgets/dialog
import ../state/saved
import ../state/sharing

pub view LinkQuestion() {
  if sharing.offered is none { return }

  <dialog.AlertDialog aria-label="Open this link?" on.close={sharing.drop_the_link()}>
    <form on.submit={sharing.accept_the_link()}>
      <h2>"Open this link?"</h2>
      if saved.is_duel_under_way {
        <p>"Opening it ends the duel that's under way. You can't get it back."</p>
      } else {
        <p>"Opening it replaces your saved duel. You can't get it back."</p>
      }
      <footer>
        <button type="button" autofocus on.click={sharing.drop_the_link()}>"Cancel"</button>
        <button class="danger">
          if saved.is_duel_under_way { "End it and open" } else { "Replace it and open" }
        </button>
      </footer>
    </form>
  </dialog.AlertDialog>
}
