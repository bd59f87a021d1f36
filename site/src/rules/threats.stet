// The search for cascades that would discredit a player's cards.
import ./board { Board }
import ./cards { Player }
import ./game { Game }
import ./squares { Square, all_squares, square_count }

// Flipping the card on `square` would cost the player the points that they have on `victims`.
pub data Threat { key square: Square, victims: List<Square> }

// Every flip that would discredit one of the player's true cards, with the worst first.
pub fn threats(board: Board, player: Player) -> List<Threat> {
  // The page says that no flip would hurt when this is empty, so none may be missed.
  claim every square: Square {
    if would_hurt(board, square, player) {
      any threat in result { threat.square == square }
    }
  }

  var found = List<Threat>()
  for square in 0..square_count {
    invariant every tried in 0..square {
      if would_hurt(board, tried, player) {
        any threat in found { threat.square == tried }
      }
    }

    if not board.is_flippable(square) { continue }
    after = board.with_flip(square)
    victims =
      all_squares.filter(card => scores(board, card, player) and not scores(after, card, player))
    if not victims.is_empty() { found.push(Threat { square, victims }) }
  }

  found.sorted_by(threat => -Int(threat.victims.size))
}

fn scores(board: Board, square: Square, player: Player) -> Bool {
  board.is_owned_by(square, player) and board.verdict(square) == :truthful
}

spec fn would_hurt(board: Board, square: Square, player: Player) -> Bool {
  board.is_flippable(square) and any card in all_squares {
    board.is_owned_by(card, player)
      and board.verdict(card) == :truthful
      and board.with_flip(square).verdict(card) != :truthful
  }
}

// Whether a player has a flip left, and a turn in which to use it.
pub fn may_yet_flip(game: Game, player: Player) -> Bool {
  seat = game.seat(player)
  turns_to_wait = if game.player != player { 1 } else if game.has_flipped { 2 } else { 0 }
  seat.flips_left > 0 and not seat.hand.is_empty() and game.empty_count() > turns_to_wait
}
