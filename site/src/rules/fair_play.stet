// What holds over a whole game, however it's played. None of this runs: it's all proved.
import ./cards { Player }
import ./game { Game, Move }
import ./squares { Square }
import ./threats { may_yet_flip }

// `games` has the position before each of the moves, and then the one after the last.
spec fn is_played_out(games: [Game], moves: [Move]) -> Bool {
  games.size == moves.size + 1 and every at in 0..moves.size {
    games[at].allows(moves[at]) and games[at + 1] == games[at].after(moves[at])
  }
}

// After a flip, the same player has to lay a card.
pub proof fn one_flip_to_a_turn(game: Game, flip: Move, next: Move) {
  require flip is :flip(_), game.allows(flip), game.after(flip).allows(next)
  claim next is :lay(_, _) and game.after(flip).player == game.player
}

pub proof fn no_card_is_flipped_twice(games: [Game], moves: [Move], earlier: Size, later: Size) {
  require is_played_out(games, moves), earlier < later < moves.size, moves[earlier] is :flip(_)
  claim moves[later] != moves[earlier]

  stays_flipped(games, moves, earlier, later)
}

proof fn stays_flipped(games: [Game], moves: [Move], earlier: Size, later: Size) {
  require is_played_out(games, moves), earlier < later < moves.size, moves[earlier] is :flip(_)
  claim games[later].board.cells[moves[earlier].square()] is :card(laid) and laid.is_flipped
  decreases later

  if later > earlier + 1 { stays_flipped(games, moves, earlier, later - 1) }
}

spec fn flips_made(games: [Game], moves: [Move], player: Player, played: Int) -> Int {
  require 0 <= played <= moves.size, played <= games.size

  range_list(0, played).count(at => moves[at] is :flip(_) and games[at].player == player)
}

// `played` is the number of moves so far.
pub proof fn nobody_flips_three(games: [Game], moves: [Move], player: Player, played: Size) {
  require is_played_out(games, moves), played <= moves.size
  claim flips_made(games, moves, player, played) + games[played].seat(player).flips_left <= 2
  decreases played

  if played > 0 { nobody_flips_three(games, moves, player, played - 1) }
}

// Each player has a card for each of their turns, and three more, so they always choose from four.
// It's true of every deal.
pub spec fn has_enough_cards(game: Game) -> Bool {
  every player: Player {
    seat = game.seat(player)
    turns_left = (game.empty_count() + Int(player == game.player)) / 2
    seat.hand.size + seat.pile.size >= turns_left + 3
      and (seat.hand.size == 4 or seat.pile.is_empty())
  }
}

// In a duel nobody misses a turn, or has a short hand, and the game lasts until the board is full.
pub proof fn turns_alternate(games: [Game], moves: [Move], played: Size) {
  require is_played_out(games, moves), has_enough_cards(games[0]), played <= moves.size

  spec now = games[played]
  spec laid = moves[..played].count(move => move is :lay(_, _))
  claim (now.player == games[0].player) == (laid % 2 == 0)
  claim now.empty_count() == games[0].empty_count() - laid
  claim now.is_over() == (now.empty_count() == 0)
  claim now.is_over() or now.seat(now.player).hand.size == 4
  claim has_enough_cards(now)

  decreases played

  if played > 0 {
    turns_alternate(games, moves, played - 1)
    cards_hold_out(games[played - 1], moves[played - 1])
  }
}

proof fn cards_hold_out(game: Game, move: Move) {
  require has_enough_cards(game), game.allows(move)
  claim has_enough_cards(game.after(move))
  claim (game.after(move).player != game.player) == (move is :lay(_, _))
}

// The page says that someone "can't flip again, so your true cards are safe". From then on they
// never do flip, and a true card stays true unless the other player flips something themselves.
pub proof fn safe_cards_are_safe(
  games: [Game],
  moves: [Move],
  attacker: Player,
  card: Square,
  played: Size,
) {
  require is_played_out(games, moves), has_enough_cards(games[0]), played <= moves.size
  require not may_yet_flip(games[0], attacker)
  claim flips_made(games, moves, attacker, played) == 0
    and not may_yet_flip(games[played], attacker)
  claim if games[0].board.verdict(card) == :truthful
      and flips_made(games, moves, attacker.other(), played) == 0 {
    games[played].board.verdict(card) == :truthful
  }

  decreases played

  if played > 0 {
    safe_cards_are_safe(games, moves, attacker, card, played - 1)
    turns_alternate(games, moves, played - 1)
    cards_hold_out(games[played - 1], moves[played - 1])
  }
}
