// The search for cascades that would discredit a player's cards.
import ./board { Board }
import ./cards { Player }
import ./game { Game }
import ./squares { Square, all_squares, each_square_is_listed_once, square_count }

// Flipping the card on `square` would cost the player the points that they have on `victims`.
pub data Threat { key square: Square, victims: List<Square> }

// Every flip that would discredit one of the player's true cards, with the worst first.
pub fn threats(board: Board, player: Player) -> List<Threat> {
  // The page says that no flip would hurt when this is empty, so none may be missed.
  claim every square: Square {
    if would_hurt(board, square, player) {
      any threat in result { threat.square == square }
    }
  }

  // None is a false alarm, or a card that's locked.
  claim every threat in result { would_hurt(board, threat.square, player) }

  // Each names just the cards that it would cost, once each, in the board's order.
  claim every threat in result {
    every card: Square {
      threat.victims.has(card) == would_discredit(board, threat.square, card, player)
    }
  }

  claim every threat in result { threat.victims.strictly_sorted((a, b) => a < b) }

  // The page shows only the first few, so none is repeated, and none comes after a milder one.
  claim result.all_distinct(threat => threat.square)
  claim every at in 1..result.size { result[at - 1].victims.size >= result[at].victims.size }
  claim never panics

  var found = List<Threat>()
  for square in 0..square_count {
    invariant every tried in 0..square {
      if would_hurt(board, tried, player) {
        any threat in found { threat.square == tried }
      }
    }

    invariant every threat in found { threat.square < square }

    if not board.is_flippable(square) { continue }
    victims = victims_of(board, square, player)
    if not victims.is_empty() { found.push(Threat { square, victims }) }
  }

  found.sorted_by(threat => -Int(threat.victims.size))
}

fn victims_of(board: Board, square: Square, player: Player) -> List<Square> {
  require board.is_flippable(square)
  claim every card: Square {
    result.has(card) == would_discredit(board, square, card, player)
  }

  claim result.is_empty() != would_hurt(board, square, player)
  claim result.strictly_sorted((a, b) => a < b)

  proof each_square_is_listed_once()
  after = board.with_flip(square)
  victims =
    all_squares.filter(card => scores(board, card, player) and not scores(after, card, player))

  // This names the card that `would_hurt` asks for, which the prover is slow to find.
  prove victims.is_empty() or would_discredit(board, square, victims[0], player)
  victims
}

fn scores(board: Board, square: Square, player: Player) -> Bool {
  board.is_owned_by(square, player) and board.verdict(square) == :truthful
}

// `card` is one of the player's true cards, and wouldn't be true once `square` was flipped.
spec fn would_discredit(board: Board, square: Square, card: Square, player: Player) -> Bool {
  board.is_flippable(square)
    and board.cells[card] is :card(laid)
    and laid.owner == player
    and board.verdict(card) == :truthful
    and board.with_flip(square).verdict(card) != :truthful
}

spec fn would_hurt(board: Board, square: Square, player: Player) -> Bool {
  any card: Square { would_discredit(board, square, card, player) }
}

// Whether a player has a flip left, and a turn in which to use it.
pub fn may_yet_flip(game: Game, player: Player) -> Bool {
  seat = game.seat(player)
  turns_to_wait = if game.player != player { 1 } else if game.has_flipped { 2 } else { 0 }
  seat.flips_left > 0 and not seat.hand.is_empty() and game.empty_count() > turns_to_wait
}
