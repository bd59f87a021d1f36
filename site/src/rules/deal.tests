import ./sketch { sketch_board }

test "two stones are true and one is false, and none is in a corner or beside another" (seed: u32) {
  cells = deal(seed, :blue).board.cells
  expect (cells.count(cell => cell == :stone(true)), cells.count(cell => cell == :stone(false)))
    == (2, 1)
  taken = all_squares.filter(square => cells[square] is :stone(_))
  for one in taken {
    expect one is not 0 | 4 | 20 | 24
    expect taken.all(other => (one % 5 - other % 5).abs() + (one / 5 - other / 5).abs() != 1)
  }
}

test "the two decks are shuffled separately, and afresh for each seed" {
  games = List.filled_by(20, seed => deal(seed, :blue))
  expect Set.of(games.flat_map(game => Player.all.map(player => game.seat(player).pile))).size == 40
}

// A saved game is only a seed and its moves, so it would be spoiled if this changed.
test "a seed gives the deal that it always has" {
  game = deal(5, :blue)
  expect game.board.cells
    == sketch_board("""
      .  .  .  .  .
      .  .  .  T  .
      .  .  .  .  .
      .  F  .  T  .
      .  .  .  .  .
      """).cells
  (blue, gold) = (game.seat(:blue), game.seat(:gold))
  expect blue.hand == sketch_cards("+^/-^ -^/-v ->/+> +v/-v")
  expect blue.pile == sketch_cards("+h/-H +>/-> !H/=H +i/-< +</+> +H/-h -v/+v +V/-i -</+< -i/+V")
  expect gold.hand == sketch_cards("+v/-v +>/-> -i/+V !H/=H")
  expect gold.pile == sketch_cards("+H/-h +i/-< -</+< +^/-^ ->/+> +</+> -^/-v -v/+v +h/-H +V/-i")
}
