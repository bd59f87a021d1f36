import ./deal { deal }
import ./sketch { sketch_board, sketch_cards }

fn sample() -> Game {
  board = sketch_board("""
    T  b+</-<  g+</-<  b+</-<  g+</-<
    .  .       .       .       .
    .  .       .       .       .
    .  .       .       .       .
    .  .       .       .       .
    """)
  seat = Seat { hand: sketch_cards("+^ -^ +v"), pile: sketch_cards("+H") }
  Game(board, seat, seat, :blue)
}

test "laying a card ends the turn, and a new card takes its slot" {
  game = sample().after(:lay(1, 5))
  expect game.player == :gold
  expect game.seat(:blue).hand == sketch_cards("+^ +H +v")
  expect game.board.card_at(5) == Laid { owner: :blue, card: sketch_cards("-^")[0] }
}

test "either player's card may be flipped, but no stone or empty square" {
  expect sample().flips() == [:flip(1), :flip(2), :flip(3), :flip(4)]
}

test "a flip keeps the turn, and there's only one to a turn" {
  game = sample().after(:flip(2))
  expect game.player == :blue and game.flips().is_empty()
}

test "a flipped card can't be turned back" {
  game = sample().after(:flip(2)).after(:lay(0, 5))
  expect game.flips() == [:flip(1), :flip(3), :flip(4), :flip(5)]
}

test "a third flip is refused" {
  var game = sample()
  for turn in 1..=2 {
    game = game.after(:flip(turn)).after(:lay(0, 5 + turn)).after(:lay(0, 10 + turn))
  }

  expect game.player == :blue and game.flips().is_empty()
  expect game.seat(:gold).flips_left == 2
}

test "any game fills the board, with eleven cards and at most two flips each" (
  seed: u16,
  opener: Player,
  choices: [u8; 26],
) {
  var game = deal(seed, opener), layers = List<Player>(), flippers = List<Player>()
  for choice in choices {
    if game.is_over() { break }
    expect game.seat(game.player).hand.size == 4
    moves = game.moves()
    move = moves[choice % moves.size]
    if move is :flip(_) { flippers.push(game.player) } else { layers.push(game.player) }
    game = game.after(move)
  }

  expect game.is_over() and game.empty_count() == 0 and game.flips().is_empty()
  expect layers == List.filled_by(22, turn => if turn % 2 == 0 { opener } else { opener.other() })
  for player in Player.all { expect flippers.count(flipper => flipper == player) <= 2 }
}
