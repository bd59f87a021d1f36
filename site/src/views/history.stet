// What has happened so far, newest first. Each move leads to the table as it stood just after it.
import ../rules/record { Event }
import ../state/session
import ../words/game_words { cascade_sentence, move_sentence, player_name }

pub view History() {
  if session.events.is_empty() { return }

  <section class="note" aria-label="Moves">
    <h2>"Moves"</h2>
    <ol class="history" reversed>
      for event in session.events.reversed() { <Entry event={event}/> }
    </ol>
  </section>
}

view Entry(event: Event) {
  others = event.changes.filter(change => change.square != event.move.square())

  <li id="move-{event.number}" class={event.player.name}>
    <button
      class="plain move"
      aria-current={if event.number == session.shown.moves.size { "step" } else { none }}
      on.click={session.look_at(event.number)}
    >
      <span class="ordinal">"{event.number}. "</span>
      <span>
        <b>{player_name(session.setup, event.player)}</b>
        " {move_sentence(event)}"
        if not others.is_empty() { <em>" {cascade_sentence(others, "turned")}"</em> }
      </span>
    </button>
  </li>
}
