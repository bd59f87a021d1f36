import ./deal { deal }
import ./game { Seat }
import ./sketch { sketch_board, sketch_cards }
import ./squares { square_named }

fn gold_to_play(board: Str, hand: Str) -> Game {
  Game(
    sketch_board(board),
    Seat { hand: sketch_cards("+V") },
    Seat { hand: sketch_cards(hand) },
    :gold,
  )
}

test "it takes one grounded card over a circle of four that would all agree" (seed: u8) {
  game = gold_to_play(
    """
      g+>  g+v  .  .  .
      .    g+<  .  .  .
      .    .    .  T  .
      .    .    .  .  .
      .    .    .  .  .
      """,
    "+^",
  )
  expect choose(game, :skeptic, seed).move == :lay(0, square_named("D4"))
}

test "it flips the card whose cascade discredits the most" {
  game = gold_to_play(
    """
      T  b+</-<  b+</-<  b+</-<  b+</-<
      .  .       .       .       .
      T  b+</-<  .       .       .
      .  .       .       .       .
      .  .       .       .       .
      """,
    "+H",
  )
  expect choose(game, each(:gossip, :skeptic), 1).move == :flip(square_named("B1"))

  // The Inquisitor sees that flipping C1 would mend the chain, so it waits until Blue can't.
  expect choose(game, :inquisitor, 1).move is :lay(_, _)
  helpless = Game(game.board, Seat { ..game.seat(:blue), flips_left: 0 }, game.seat(:gold), :gold)
  expect choose(helpless, :inquisitor, 1).move == :flip(square_named("B1"))
}

test "only the Gossip spends an early flip on one point" {
  game = gold_to_play("T b+</-< " + ". ".repeat(23), "+H")
  expect choose(game, :gossip, 1).move == :flip(1)
  expect choose(game, each(:skeptic, :inquisitor), 1).move is :lay(_, _)
}

test "a flip that was kept is spent in the last two turns, but never for nothing" {
  ending = "T b+</-< " + "F ".repeat(18)
  expect choose(gold_to_play(ending + ". . . . .", "+H"), :skeptic, 1).move is :lay(_, _)
  expect choose(gold_to_play(ending + "F . . . .", "+H"), :skeptic, 1).move == :flip(1)
  expect choose(gold_to_play("T b+< . " + "F ".repeat(22), "+H"), :skeptic, 1).move is :lay(_, _)
}

// Plain minimax, as a model of the search.
fn value_of(game: Game, move: Move, player: Player, turns: Int) -> Int {
  next = game.after(move)
  left = turns - Int(next.player != game.player)
  if left == 0 or next.is_over() {
    return Int(next.board.count(player, :truthful)) - next.board.count(player.other(), :truthful)
  }

  values = (next.lays() + next.flips()).map(reply => value_of(next, reply, player, left))
  (if next.player == player { values.max() } else { values.min() }) else panic("no moves")
}

test "late in a game, the Inquisitor's plan is worth what plain minimax says" {
  seed = each(0..6)
  var game = deal(seed, :blue)
  while game.empty_count() > 3 { game = game.after(choose(game, :skeptic, seed).move) }
  plan = choose(game, :inquisitor, seed)
  expect plan.lead == value_of(game, plan.move, game.player, 2)
  expect game.lays().all(lay => value_of(game, lay, game.player, 2) <= plan.lead)
}

// Blue's lead at the end of a whole game.
fn play_out(seed: Int, blue: Level, gold: Level) -> Int {
  var game = deal(seed, if seed % 2 == 0 { :blue } else { :gold })
  while not game.is_over() {
    level = if game.player == :blue { blue } else { gold }
    game = game.after(choose(game, level, seed + game.empty_count()).move)
  }

  game.board.lead(:blue)
}

test "over a few games, each level outscores the one below it" {
  set_time_limit(120s)
  expect List.filled_by(10, seed => play_out(seed, :skeptic, :gossip)).sum() > 0
  expect List.filled_by(4, seed => play_out(seed, :inquisitor, :skeptic)).sum() > 0
}
