// What has happened so far, newest first. Each move leads to the table as it stood just after it.
import ../rules/record { Event }
import ../state/coach
import ../state/looking_back
import ../state/saved
import ../state/scrolling
import ../state/shown
import ../words/game_words { cascade_sentence, move_sentence, player_name }

pub view History() {
  live seen: Size? = if shown.is_looking_back { shown.record.moves.size } else { none }

  task keep_the_shown_move_in_sight {
    restart on @seen

    number = @seen else return scrolling.show_the_top_of_the_list()
    scrolling.show_in_the_list(max(number, 1))
    if coach.lesson is some(mark) { scrolling.show_in_the_list(mark.number) }
  }

  if saved.events.is_empty() { return }

  <section class="note moves" aria-label="Moves">
    <h2>"Moves"</h2>
    <ol id="history" class="history" reversed>
      for event in saved.events.reversed() { <Entry event={event}/> }
    </ol>
  </section>
}

view Entry(event: Event) {
  others = event.changes.filter(change => change.square != event.move.square())

  <li id="move-{event.number}" class={event.player.name}>
    <button
      class="plain move"
      aria-current={if event.number == shown.record.moves.size { "step" } else { none }}
      on.click={
        looking_back.look_at(event.number)
        scrolling.show_the_position()
      }
    >
      <span class="ordinal">"{event.number}. "</span>
      <span>
        <b>{player_name(shown.setup, event.player)}</b>
        " {move_sentence(event)}"
        if not others.is_empty() { <em>" {cascade_sentence(others, "turned")}"</em> }
      </span>
    </button>
    if coach.marks.first_where(mark => mark.number == event.number) is some(mark) {
      <button
        class="plain cost"
        aria-label="Move {mark.number} cost {mark.cost()}"
        aria-pressed={coach.lesson == mark}
        on.click={
          looking_back.look_at(mark.start)
          scrolling.show_the_lesson()
        }
      >
        "cost {mark.cost()}"
      </button>
    }
  </li>
}
