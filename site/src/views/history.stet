// What has happened so far, newest first. Each move leads to the table as it stood just after it.
import ../rules/record { Event }
import ../state/coach
import ../state/looking_back
import ../state/saved
import ../state/shown
import ../words/game_words { cascade_sentence, move_sentence, player_name }
import ./coach_view { show_the_lesson }

pub view History() {
  live seen: Size? = if shown.is_looking_back { shown.record.moves.size } else { none }

  task keep_the_shown_move_in_sight {
    restart on @seen

    number = @seen else return Window.scroll("history", 0, 0)

    // On a narrow screen the list is below the board, which this would scroll out of sight.
    if not Window.matches_media("(min-width: 1061px)") { return }
    Window.scroll_into_view("move-{max(number, 1)}")
    if coach.lesson is some(mark) { Window.scroll_into_view("move-{mark.number}") }
  }

  if saved.events.is_empty() { return }

  <section class="note moves" aria-label="Moves">
    <h2>"Moves"</h2>
    <ol id="history" class="history" reversed>
      for event in saved.events.reversed() { <Entry event={event}/> }
    </ol>
  </section>
}

view Entry(event: Event) {
  others = event.changes.filter(change => change.square != event.move.square())

  <li id="move-{event.number}" class={event.player.name}>
    <button
      class="plain move"
      aria-current={if event.number == shown.record.moves.size { "step" } else { none }}
      on.click={
        looking_back.look_at(event.number)
        Window.scroll_into_view("middle")
      }
    >
      <span class="ordinal">"{event.number}. "</span>
      <span>
        <b>{player_name(shown.setup, event.player)}</b>
        " {move_sentence(event)}"
        if not others.is_empty() { <em>" {cascade_sentence(others, "turned")}"</em> }
      </span>
    </button>
    if coach.marks.first_where(mark => mark.number == event.number) is some(mark) {
      <button
        class="plain cost"
        aria-label="Move {mark.number} cost {mark.cost()}"
        aria-pressed={coach.lesson == mark}
        on.click={
          looking_back.look_at(mark.start)
          show_the_lesson()
        }
      >
        "cost {mark.cost()}"
      </button>
    }
  </li>
}
