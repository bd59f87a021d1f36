// The dialog that starts a game.
import widgets/dialog
import ../rules/opponent { Level }
import ../state/saved
import ../state/session
import ../state/shown

table reputation(rival: Level?) -> Str {
  some(:gossip)     => "Grabs the nearest point, and wastes its flips."
  some(:skeptic)    => "Saves its flips for a real cascade."
  some(:inquisitor) => "Also weighs every answer that you could make."
  none              => "Take turns on this screen."
}

pub view NewGame(on.close) {
  var rival = shown.setup.rival()
  var does_gold_open = false

  fn start() {
    session.start_duel(if @does_gold_open { :gold } else { :blue }, @rival)
    on.close()
  }

  <dialog.Dialog aria-label="Choose an opponent" on.close={on.close()}>
    <form on.submit={start()}>
      <h2>"Choose an opponent"</h2>
      for at, choice in Level.all.map(level => some(level)) + [none] key at {
        <label class="rival">
          <input type="radio" name="rival" checked={@rival == choice} on.change={@rival = choice}/>
          <span>
            <b>{choice?.title else "A friend"}</b>
            <small>{reputation(choice)}</small>
          </span>
        </label>
      }
      <label><input type="checkbox" checked={edit @does_gold_open}/>"Let them go first"</label>
      if saved.is_duel_under_way {
        <p class="alert warning">
          "Dealing ends the duel that's under way. You can't get it back."
        </p>
      }
      <footer>
        <button type="button" on.click={on.close()}>"Cancel"</button>
        <button class="primary">"Deal"</button>
      </footer>
    </form>
  </dialog.Dialog>
}
