import ./sketch { sketch_board, sketch_cards }
import ./squares { square_named }

fn sample() -> Board {
  sketch_board("""
    T    b+</+>  g+<  b+<  g-<
    .    .       .    .    .
    b+>  b+<     .    g+<  b-<
    .    .       T    .    .
    .    .       .    .    .
    """)
}

test "stones, false cards, circles and waiting cards score nothing" {
  board = sample()
  expect (board.score(:blue), board.score(:gold)) == (2, 1)
  expect (board.lead(:blue), board.lead(:gold)) == (1, -1)
  expect (board.count(:blue, :undecided), board.count(:gold, :lying)) == (3, 1)
}

test "filling a gap decides the cards that were waiting on it" {
  laid = Laid { owner: :blue, card: sketch_cards("+v")[0] }
  board = sample().with_card(square_named("C3"), laid)
  expect (board.score(:blue), board.score(:gold), board.count(:blue, :lying)) == (3, 2, 1)
}

test "a flip that cuts a chain from its stone leaves none of its old verdicts" {
  board = sample().with_flip(square_named("B1"))
  expect board.ruling.verdicts[1..5].all(verdict => verdict == :undecided)
  expect not board.is_flippable(square_named("B1"))
}
