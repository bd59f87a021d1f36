// The note that gives advice in a duel.
import icons { Icon }
import ../state/coach
import ../state/selection
import ../state/session
import ../words/advice_words { hint_sentence, worth_sentence }

pub view CoachView() {
  // A chain needs the room, but advice stays, since a card has to be clicked to be flipped.
  if selection.inspected is not none and coach.advised is none { return }
  if session.present.is_over() { return }

  <section id="coach" class="note coach" aria-label="Advice">
    <HintButton/>
    <div role="status">
      if coach.hint is some(turn) {
        <p class="advice">{hint_sentence(session.game, turn)}</p>
        <small>{worth_sentence(session.game)}</small>
      }
    </div>
  </section>
}

view HintButton() {
  <button
    class="small"
    disabled={not coach.can_hint}
    on.click={
      coach.give_hint()
      for id in ["coach", "middle"] { Window.scroll_into_view(id) }
    }
  >
    <Icon name={icons.lightbulb}/>
    "Hint"
  </button>
}
