import ./game { Seat }
import ./sketch { sketch_board, sketch_cards }

test "threats count cards that turn false or lose their ground, and put the worst first" {
  board = sketch_board("""
    T  b+</-<  g+</-<  .    .
    T  g+</+>  b+<     b+<  b-<
    T  b+</+>  T       .    .
    .  .       .       .    .
    .  .       .       .    .
    """)
  expect threats(board, :blue)
    == [Threat { square: 6, victims: [7, 8] }, Threat { square: 1, victims: [1] }]
  expect threats(board.with_flip(6), :blue) == [Threat { square: 1, victims: [1] }]
}

test "a flip is no threat once its owner has had their last chance" {
  seat = Seat { hand: sketch_cards("+^ +^") }
  game = Game(sketch_board("b+> . . " + "T ".repeat(22)), seat, seat, :gold)
  expect may_yet_flip(game, :gold) and may_yet_flip(game, :blue)
  expect not may_yet_flip(game.after(:flip(0)), :gold)
  expect not may_yet_flip(game.after(:lay(0, 1)), :gold)
}
