// What holds over a whole game, however it's played. None of this runs: it's all proved.
import ./cards { Player }
import ./game { Game, Move }

// `games` has the position before each of the moves, and then the one after the last.
spec fn is_played_out(games: [Game], moves: [Move]) -> Bool {
  games.size == moves.size + 1 and every at in 0..moves.size {
    games[at].allows(moves[at]) and games[at + 1] == games[at].after(moves[at])
  }
}

// After a flip, the same player has to lay a card.
pub proof fn one_flip_to_a_turn(game: Game, flip: Move, next: Move) {
  require flip is :flip(_), game.allows(flip), game.after(flip).allows(next)
  claim next is :lay(_, _) and game.after(flip).player == game.player
}

pub proof fn no_card_is_flipped_twice(games: [Game], moves: [Move], earlier: Size, later: Size) {
  require is_played_out(games, moves), earlier < later < moves.size, moves[earlier] is :flip(_)
  claim moves[later] != moves[earlier]

  stays_flipped(games, moves, earlier, later)
}

proof fn stays_flipped(games: [Game], moves: [Move], earlier: Size, later: Size) {
  require is_played_out(games, moves), earlier < later < moves.size, moves[earlier] is :flip(_)
  claim games[later].board.cells[moves[earlier].square()] is :card(laid) and laid.is_flipped
  decreases later

  if later > earlier + 1 { stays_flipped(games, moves, earlier, later - 1) }
}

spec fn flips_made(games: [Game], moves: [Move], player: Player, played: Int) -> Int {
  require 0 <= played <= moves.size, played <= games.size

  range_list(0, played).count(at => moves[at] is :flip(_) and games[at].player == player)
}

// `played` is the number of moves so far.
pub proof fn nobody_flips_three(games: [Game], moves: [Move], player: Player, played: Size) {
  require is_played_out(games, moves), played <= moves.size
  claim flips_made(games, moves, player, played) + games[played].seat(player).flips_left <= 2
  decreases played

  if played > 0 { nobody_flips_three(games, moves, player, played - 1) }
}
