// The other side of the card that was clicked, and what turning it over would do.
import icons { Icon }
import ../rules/cards { Player }
import ../rules/cascades { changes }
import ../rules/game { Game, Move }
import ../rules/squares { Square, square_name }
import ../state/cascade
import ../state/selection
import ../state/session
import ../state/shown
import ../words/game_words { cascade_sentence, player_name }
import ../words/statement_words { sentence }

pub view FlipOffer(square: Square) {
  laid = shown.game.board.card_at(square) else return

  <section class="note flip-offer" aria-label="The other side">
    <p class="underside">
      <small>
        if laid.is_flipped { "Before it was flipped, it said" } else { "On the back" }
      </small>
      <q>{sentence(laid.underside())}</q>
    </p>
    if laid.is_flipped {
      <p class="obstacle">"A card can't be flipped twice."</p>
    } else if not shown.game.is_over() {
      <Outcome square={square}/>
      <FlipButton square={square}/>
    }
  </section>
}

view Outcome(square: Square) {
  before = shown.game.board

  if not before.is_flippable(square) { return }

  after = before.with_flip(square)
  cascade = changes(before, after, square)

  <p class="outcome">
    if cascade.is_empty() {
      "No verdict would change."
    } else {
      {cascade_sentence(cascade, "would turn")}
    }
  </p>
  <ul class="swing">
    for player in Player.all {
      <li class={player.name}>
        "{player_name(shown.setup, player)} "
        <b>"{before.score(player)} → {after.score(player)}"</b>
      </li>
    }
  </ul>
}

view FlipButton(square: Square) {
  move = Move.flip(square)

  if shown.can_play(move) {
    <button
      class="primary"
      on.click={
        session.play(move)
        Window.focus("square-{square}")
      }
      on.pointerenter={selection.consider(move)}
      on.pointerleave={selection.consider(none)}
      on.focus={selection.consider(move)}
      on.blur={selection.consider(none)}
    >
      <Icon name={icons.refresh_cw}/>
      "Flip {square_name(square)}"
    </button>
  } else {
    <p class="obstacle">{obstacle(shown.game)}</p>
  }
}

fn obstacle(game: Game) -> Text {
  if shown.is_looking_back { return "You can't flip while you're looking back." }
  if not shown.is_persons_turn { return "You can only flip on your own turn." }
  if game.seat(game.player).flips_left == 0 { return "You have no flips left." }
  "You can only flip once in a turn."
}
