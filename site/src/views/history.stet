// What has happened so far, newest first.
import ../state/session
import ../words/game_words { cascade_sentence, move_sentence, player_name }

pub view History() {
  if session.events.is_empty() { return }

  <section class="note" aria-label="Moves">
    <h2>"Moves"</h2>
    <ol class="history" reversed tabindex="0">
      for event in session.events.reversed() {
        others = event.changes.filter(change => change.square != event.move.square())

        <li class={event.player.name}>
          <b>{player_name(session.setup, event.player)}</b>
          " {move_sentence(event)}"
          if not others.is_empty() { <em>" {cascade_sentence(others, "turned")}"</em> }
        </li>
      }
    </ol>
  </section>
}
