// The page's own player. It searches through the moves ahead, and all that it ever asks of a board
// is its lead: its own true cards, less the other player's.
import json { Json }
import random
import ./cards { Player }
import ./game { Game, Move }
import ./lookahead {
  is_capped, is_sure_of, leads_are_bounded, less_is_easier, there_is_a_card_to_lay,
}
import ./squares { square_count }

// `turns` is how far ahead it looks, and `patience` is how many points a flip has to gain before
// it will spend one early.
pub table Level | title: Str       | turns: Size | patience: Int {
  gossip        | "The Gossip"     | 1           | 1
  skeptic       | "The Skeptic"    | 1           | 3
  inquisitor    | "The Inquisitor" | 2           | 3
}

Level is Json

// Only the Inquisitor looks past its own turn, and then just to the end of the other player's.
claim every level: Level {
  level.turns == if level == :inquisitor { 2 } else { 1 }
}

// `lead` is what the move makes sure of, as far ahead as the search looked.
pub data Plan { move: Move, lead: Int }

// The seed only chooses among moves that are equally good.
pub fn choose(game: Game, level: Level, seed: Int) -> Plan {
  require not game.is_over()
  claim terminates
  claim never panics except ["deep recursion"]
  claim game.allows(result.move)
  claim is_sure_of(game, result.move, game.player, result.lead, level.turns)

  // No card that it could lay would do better.
  claim every rival in game.lays() { is_capped(game, rival, result.lead, level.turns) }

  // Nor would any flip, unless it's keeping its flips because none gains enough yet.
  claim every rival in game.flips() {
    forgone = if result.move is :flip(_) { 0 } else { least_gain(game, level) - 1 }
    is_capped(game, rival, result.lead + forgone, level.turns)
  }

  // A flip is never wasted: it beats every card that could be laid without it, by that much.
  claim if result.move is :flip(_) {
    every rival in game.lays() {
      is_capped(game, rival, result.lead - least_gain(game, level), level.turns)
    }
  }

  proof there_is_a_card_to_lay(game)
  lay = best_plan(game, in_order_of_trial(game, game.lays(), seed), level.turns)
  flips = in_order_of_trial(game, game.flips(), seed)
  if flips.is_empty() { return lay }
  flip = best_plan(game, flips, level.turns)
  if flip.lead - lay.lead >= flip_price(game, level) { flip } else { lay }
}

// The largest lead that a move makes sure of, when that many turns have ended.
pub fn lead_after(game: Game, move: Move, turns: Size) -> Int {
  require game.allows(move)
  claim is_sure_of(game, move, game.player, result, turns) and is_capped(game, move, result, turns)

  best_plan(game, [move], turns).lead
}

// What a flip has to gain to be worth spending, by the rules in README.md.
spec fn least_gain(game: Game, level: Level) -> Int {
  if level == :gossip or game.is_last_call_for_flips() { 1 } else { 3 }
}

// A flip that's never used is worth nothing, so in its last turns any gain will do.
fn flip_price(game: Game, level: Level) -> Int {
  if game.is_last_call_for_flips() { 1 } else { level.patience }
}

// A tie goes to the move that's tried first, so those that score at once are put ahead.
fn in_order_of_trial(game: Game, moves: [Move], seed: Int) -> List<Move> {
  proved require every move in moves { game.allows(move) }
  claim is_permutation(result, moves)

  var ordered: List<Move> = moves, rng = random.new(seed)
  rng.shuffle(edit ordered)
  ordered.sorted_by(move => -game.board_after(move).lead(game.player))
}

// Each move is only asked whether it beats the best so far, which is usually quick to refute.
fn best_plan(game: Game, moves: [Move], turns: Size) -> Plan {
  require not moves.is_empty()
  proved require every move in moves { game.allows(move) }
  claim moves.has(result.move) and is_sure_of(game, result.move, game.player, result.lead, turns)
  claim every rival in moves { is_capped(game, rival, result.lead, turns) }

  player = game.player
  var best = Plan { move: moves[0], lead: game.board.lead(player) }
  while not secures(game, best.move, player, best.lead, turns) {
    decreases best.lead + square_count

    proof leads_are_bounded(game, best.move, player, best.lead, turns)
    best.lead -= 1
  }

  for at, move in moves {
    // No move that has been tried does better than the best so far.
    invariant every rival in moves[..at] { is_capped(game, rival, best.lead, turns) }

    while secures(game, move, player, best.lead + 1, turns) {
      decreases square_count - best.lead

      proof leads_are_bounded(game, move, player, best.lead + 1, turns)
      best = Plan { move, lead: best.lead + 1 }
    }

    prove every lead: Int {
      if lead > best.lead { not is_sure_of(game, move, player, lead, turns) }
    } by {
      less_is_easier(game, move, player, best.lead + 1, lead, turns)
    }
  }

  best
}

// Whether, once `move` is made, `player` can be sure of leading by `lead` when `turns` turns have
// ended, whatever the other player does.
fn secures(game: Game, move: Move, player: Player, lead: Int, turns: Size) -> Bool {
  proved require game.allows(move)
  claim result == is_sure_of(game, move, player, lead, turns)
  claim terminates
  decreases (turns, Int(not game.has_flipped))

  turns_left = if move is :flip(_) { turns } else { turns - 1 }
  if turns_left <= 0 { return game.board_after(move).lead(player) >= lead }
  next = game.after(move)
  if next.is_over() { return next.board.lead(player) >= lead }

  // One good move of its own settles the question, and so does one good answer.
  is_own_turn = next.player == player
  replies = next.moves()
  for at, reply in replies {
    invariant every tried in replies[..at] {
      is_sure_of(next, tried, player, lead, turns_left) != is_own_turn
    }

    if secures(next, reply, player, lead, turns_left) == is_own_turn { return is_own_turn }
  }

  not is_own_turn
}
