// The search for cascades that would discredit a player's cards.
import ./board { Board }
import ./cards { Player }
import ./game { Game }
import ./squares { Square, all_squares }

// Flipping the card on `square` would cost the player the points that they have on `victims`.
pub data Threat { key square: Square, victims: List<Square> }

// Every flip that would discredit one of the player's true cards, with the worst first.
pub fn threats(board: Board, player: Player) -> List<Threat> {
  all_squares
    .filter(square => board.is_flippable(square))
    .map(square => Threat { square, victims: discredited(board, board.with_flip(square), player) })
    .filter(threat => not threat.victims.is_empty())
    .sorted_by(threat => -Int(threat.victims.size))
}

fn discredited(before: Board, after: Board, player: Player) -> List<Square> {
  all_squares.filter(square => {
    was_scoring = before.is_owned_by(square, player) and before.verdict(square) == :truthful
    was_scoring and after.verdict(square) != :truthful
  })
}

// Whether a player has a flip left, and a turn in which to use it.
pub fn may_yet_flip(game: Game, player: Player) -> Bool {
  seat = game.seat(player)
  turns_to_wait = if game.player != player { 1 } else if game.has_flipped { 2 } else { 0 }
  seat.flips_left > 0 and not seat.hand.is_empty() and game.empty_count() > turns_to_wait
}
