// The cascades that the other player could set off.
import ../rules/squares { square_name }
import ../rules/threats { Threat, may_yet_flip, threats }
import ../state/selection
import ../state/shown
import ../words/game_words { player_name }
import ../words/lists { listed }

const most_shown = 3

pub view WeakSpots() {
  game = shown.game

  if game.is_over() or game.board.score(shown.person) == 0 { return }

  found = threats(game.board, shown.person)
  attacker = shown.person.other()

  <section class="note weak-spots" aria-label="Your weak spots">
    <h2>"Your weak spots"</h2>
    if not may_yet_flip(game, attacker) {
      <p>"{player_name(shown.setup, attacker)} can't flip again, so your true cards are safe."</p>
    } else if found.is_empty() {
      <p>"No single flip would discredit a card of yours."</p>
    } else {
      for threat in found[..min(found.size, most_shown)] { <WeakSpot threat={threat}/> }
    }
  </section>
}

view WeakSpot(threat: Threat) {
  <button
    class="plain threat"
    on.click={
      selection.inspect(threat.square)
      Window.focus("square-{threat.square}")
    }
  >
    <b>"−{threat.victims.size}"</b>
    <span>
      "Flipping {square_name(threat.square)} would discredit {listed(threat.victims.map(square_name))}."
    </span>
  </button>
}
