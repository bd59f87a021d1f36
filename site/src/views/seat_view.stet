// A player's score and hand. Both hands are open.
import icons { Icon }
import ../rules/cards { Player }
import ../state/coach
import ../state/selection
import ../state/shown
import ../words/game_words { player_name }
import ../words/statement_words { gist, sentence }
import ./pieces { Face }

pub view SeatView(player: Player) {
  game = shown.game
  flips_left = game.seat(player).flips_left
  name = player_name(shown.setup, player)

  <section
    class="seat {player.name}"
    class.active={game.player == player and not game.is_over()}
    aria-label={name}
  >
    <header>
      <div>
        <h2>{name}</h2>
        <p class="tally">
          "{game.board.count(player, :lying)} false · {game.board.count(player, :undecided)} undecided"
        </p>
      </div>
      <p class="points">
        <span class="swatch"></span>
        <b class="score" key={game.board.score(player)}>"{game.board.score(player)}"</b>
        <small>"true"</small>
      </p>
      <p class="flips">
        for _ in 0..flips_left { <span class="token"><Icon name={icons.refresh_cw}/></span> }
        "{flips_left.with_noun("flip", "flips")} left"
      </p>
    </header>
    if not game.is_over() and not game.seat(player).hand.is_empty() { <Hand player={player}/> }
  </section>
}

// The other player's hand is drawn small.
view Hand(player: Player) {
  is_own = player == shown.person

  <div class="hand" class.own={is_own}>
    for slot, card in shown.game.seat(player).hand key slot {
      <button
        class="plain slot"
        class.advised={is_own and coach.advised?.slot == slot}
        aria-label="{sentence(card.front)}. On the back: {sentence(card.back)}."
        aria-pressed={is_own and selection.held_slot == slot}
        disabled={not is_own or shown.is_looking_back}
        on.click={selection.pick_up(slot)}
      >
        <span class="drawn" key={sentence(card.front)}>
          <Face
            statement={if selection.is_peeking { card.back } else { card.front }}
            owner={player}
            is_small={not is_own}
          />
        </span>
        if is_own {
          <small class="back">
            if selection.is_peeking {
              "front: {gist(card.front)}"
            } else {
              "back: {gist(card.back)}"
            }
          </small>
        }
      </button>
    }
  </div>
}
