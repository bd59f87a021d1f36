// What it means for a move to be good. The opponent's search is proved against this, which never
// runs. A board is judged by `Board.lead`, which counts true cards, and by nothing else.
import ./cards { Player }
import ./game { Game, Move }
import ./squares { square_count }

// Once `move` is made, `player` can be sure of leading by `lead` when `turns` turns have ended.
pub spec fn is_sure_of(game: Game, move: Move, player: Player, lead: Int, turns: Int) -> Bool {
  require game.allows(move)
  decreases (max(turns, 0), Int(not game.has_flipped))

  next = game.after(move)
  turns_left = turns - Int(move is :lay(_, _))
  if turns_left <= 0 or next.is_over() { return next.board.lead(player) >= lead }
  if next.player == player {
    any reply: Move {
      next.allows(reply) and is_sure_of(next, reply, player, lead, turns_left)
    }
  } else {
    every reply: Move {
      if next.allows(reply) { is_sure_of(next, reply, player, lead, turns_left) }
    }
  }
}

// Whoever makes this move can't be sure of any lead above `cap`.
pub spec fn is_capped(game: Game, move: Move, cap: Int, turns: Int) -> Bool {
  require game.allows(move)

  every lead: Int {
    if lead > cap { not is_sure_of(game, move, game.player, lead, turns) }
  }
}

pub proof fn less_is_easier(
  game: Game,
  move: Move,
  player: Player,
  less: Int,
  more: Int,
  turns: Int,
) {
  require less <= more, game.allows(move)
  claim if is_sure_of(game, move, player, more, turns) {
    is_sure_of(game, move, player, less, turns)
  }

  decreases (max(turns, 0), Int(not game.has_flipped))

  next = game.after(move)
  turns_left = turns - Int(move is :lay(_, _))
  if turns_left <= 0 or next.is_over() { return }
  prove every reply: Move {
    if next.allows(reply) and is_sure_of(next, reply, player, more, turns_left) {
      is_sure_of(next, reply, player, less, turns_left)
    }
  } by {
    less_is_easier(next, reply, player, less, more, turns_left)
  }
}

// A game never gets stuck: until it's over, there's a card to lay.
pub proof fn there_is_a_card_to_lay(game: Game) {
  require not game.is_over()
  claim any move: Move { move is :lay(_, _) and game.allows(move) }

  if game.board.cells.find_where(cell => cell is :empty) is some(square) {
    prove game.allows(:lay(0, square))
  }
}

// A lead can't be larger than the board, which is why the search for the best one comes to an end.
pub proof fn leads_are_bounded(game: Game, move: Move, player: Player, lead: Int, turns: Int) {
  require game.allows(move)
  claim if lead <= -square_count { is_sure_of(game, move, player, lead, turns) }
  claim if lead > square_count { not is_sure_of(game, move, player, lead, turns) }
  decreases (max(turns, 0), Int(not game.has_flipped))

  next = game.after(move)
  turns_left = turns - Int(move is :lay(_, _))
  if turns_left <= 0 or next.is_over() { return }
  there_is_a_card_to_lay(next)
  prove every reply: Move {
    if next.allows(reply) and (lead <= -square_count or lead > square_count) {
      is_sure_of(next, reply, player, lead, turns_left) == (lead < 0)
    }
  } by {
    leads_are_bounded(next, reply, player, lead, turns_left)
  }
}

// The two games differ at most in the cards that are still to be drawn.
pub spec fn look_alike(one: Game, other: Game) -> Bool {
  one.board == other.board
    and one.player == other.player
    and one.has_flipped == other.has_flipped
    and every player: Player { holds_the_same(one, other, player) }
}

spec fn holds_the_same(one: Game, other: Game, player: Player) -> Bool {
  one.seat(player).hand == other.seat(player).hand
    and one.seat(player).flips_left == other.seat(player).flips_left
}

// A card that's drawn can't be laid before the other player has answered, so it can't matter to a
// search of a turn each.
pub proof fn piles_are_out_of_reach(
  one: Game,
  other: Game,
  move: Move,
  player: Player,
  lead: Int,
  turns: Int,
) {
  require one.board == other.board, one.player == other.player, one.has_flipped == other.has_flipped
  require holds_the_same(one, other, one.player), one.allows(move), 1 <= turns <= 2
  require turns == 1
    or (holds_the_same(one, other, one.player.other())
      and one.seat(one.player.other()).hand.size > 0)
  claim other.allows(move)
    and is_sure_of(one, move, player, lead, turns) == is_sure_of(other, move, player, lead, turns)
  decreases (turns, Int(not one.has_flipped))

  (next, other_next) = (one.after(move), other.after(move))
  turns_left = turns - Int(move is :lay(_, _))
  if turns_left <= 0 { return }
  prove every reply: Move { next.allows(reply) == other_next.allows(reply) }
  prove every reply: Move {
    if next.allows(reply) {
      is_sure_of(next, reply, player, lead, turns_left)
        == is_sure_of(other_next, reply, player, lead, turns_left)
    }
  } by {
    piles_are_out_of_reach(next, other_next, reply, player, lead, turns_left)
  }
}
