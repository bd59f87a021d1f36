// The note that gives advice in a duel: a hint while it's under way, and a review once it's over.
import icons { Icon }
import ../rules/advice { Turn }
import ../rules/review { Finding }
import ../state/coach
import ../state/saved
import ../state/scrolling
import ../state/selection
import ../state/shown
import ../words/advice_words { advice_sentence, played_sentence, worth_sentence }
import ../words/game_words { player_name }

pub view CoachView() {
  task show_where_a_review_ends {
    restart on coach.marks

    if coach.lesson is not none { scrolling.show_the_lesson() }
  }

  // A chain needs the room, but advice stays, since a card has to be clicked to be flipped.
  has_news = coach.advised is not none or coach.stage is :working(_, _)

  if selection.inspected is not none and not has_news { return }

  <section
    id="coach"
    class="note coach"
    class.marked={not coach.marks.is_empty()}
    aria-label="Advice"
    tabindex="-1"
  >
    if not saved.game.is_over() {
      <HintButton/>
    } else if coach.stage is :not_asked {
      <button class="small" on.click={coach.review_the_game()}>
        <Icon name={icons.search}/>
        "Review the game"
      </button>
    } else if coach.stage is :working(done, total) {
      <label>
        "Reviewing turn {done + 1} of {total}…"
        <progress value={done} max={total}></progress>
      </label>
    }
    <div role="status">
      if coach.lesson is some(mark) {
        <Lesson mark={mark}/>
      } else if coach.hint is some(turn) {
        <Advice turn={turn}/>
      } else if coach.stage is :finished(marks) {
        <Summary count={marks.size}/>
      }
    </div>
  </section>
}

view HintButton() {
  <button
    class="small"
    disabled={not coach.can_hint}
    on.click={
      coach.give_hint()
      scrolling.show_the_hint()
    }
  >
    <Icon name={icons.lightbulb}/>
    "Hint"
  </button>
}

view Advice(turn: Turn) {
  <p id="advice" class="advice">{advice_sentence(shown.game, turn)}</p>
  <small>{worth_sentence(shown.game)}</small>
}

view Lesson(mark: Finding) {
  name = player_name(shown.setup, shown.game.player)

  <h2>"Move {mark.number} cost {mark.cost()}"</h2>
  <p>"{name} {played_sentence(shown.game, mark.played)}"</p>
  <Advice turn={mark.advised}/>
}

view Summary(count: Size) {
  if count == 0 {
    <h2>"No turn cost anything"</h2>
  } else {
    <h2>"{count.with_noun("turn", "turns")} cost something"</h2>
    <p>"Choose a mark in the list of moves, to see what would have been better."</p>
  }
  <p>"The review looks only one answer ahead."</p>
}
