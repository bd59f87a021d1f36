// Asks before a link ends the duel that's under way.
import widgets/dialog
import ../state/sharing

pub view LinkQuestion() {
  if sharing.offered is none { return }

  <dialog.AlertDialog aria-label="Open this link?" on.close={sharing.drop_the_link()}>
    <form on.submit={sharing.accept_the_link()}>
      <h2>"Open this link?"</h2>
      <p>"Opening it ends the duel that's under way. You can't get it back."</p>
      <footer>
        <button type="button" autofocus on.click={sharing.drop_the_link()}>"Cancel"</button>
        <button class="danger">"End it and open"</button>
      </footer>
    </form>
  </dialog.AlertDialog>
}
