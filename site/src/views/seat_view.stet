// A player's score and hand. Both hands are open.
import icons { Icon }
import ../rules/cards { Player }
import ../state/selection
import ../state/session
import ../words/game_words { player_name }
import ../words/statement_words { gist, sentence }
import ./pieces { Face }

pub view SeatView(player: Player) {
  game = session.game
  flips_left = game.seat(player).flips_left
  name = player_name(session.setup, player)

  <section
    class="seat {player.name}"
    class.active={game.player == player and not game.is_over()}
    aria-label={name}
  >
    <header>
      <div>
        <h2>{name}</h2>
        <p class="tally">
          "{game.board.count(player, :lying)} false · {game.board.count(player, :undecided)} undecided"
        </p>
      </div>
      <p class="points">
        <b class="score" key={game.board.score(player)}>"{game.board.score(player)}"</b>
        <small>"true"</small>
      </p>
      <p class="flips">
        for _ in 0..flips_left { <span class="token"><Icon name={icons.refresh_cw}/></span> }
        "{flips_left.with_noun("flip", "flips")} left"
      </p>
    </header>
    if not game.is_over() and not game.seat(player).hand.is_empty() { <Hand player={player}/> }
  </section>
}

view Hand(player: Player) {
  // Someone who's playing the page can pick up their next card while it thinks.
  holder = if session.is_persons_turn { session.game.player } else { Player.blue }

  <div class="hand">
    for slot, card in session.game.seat(player).hand key slot {
      <button
        class="plain slot"
        aria-label="{sentence(card.front)}. On the back: {sentence(card.back)}."
        aria-pressed={player == holder and selection.held_slot == slot}
        disabled={player != holder}
        on.click={selection.pick_up(slot)}
      >
        <span class="drawn" key={sentence(card.front)}>
          <Face statement={card.front} owner={player}/>
        </span>
        <small class="back">"back: {gist(card.back)}"</small>
      </button>
    }
  </div>
}
