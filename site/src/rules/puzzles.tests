import ./squares { square_named }
import ./truth { Cells }

// Every finished board on which Blue is ahead.
fn winning_boards(game: Game) -> Set<Cells> {
  var boards = Set<Cells>()
  if game.is_over() and game.leader() == :blue { boards.add(game.board.cells) }
  for move in game.moves() {
    for board in winning_boards(game.after(move)) { boards.add(board) }
  }

  boards
}

test "each puzzle starts behind and can be won, but not with a flip fewer" {
  puzzle = puzzles[each(0..puzzles.size)]
  expect puzzle.start().leader() == :gold
  expect not winning_boards(puzzle.start()).is_empty()
  if puzzle.flips > 0 {
    expect winning_boards(Puzzle { ..puzzle, flips: puzzle.flips - 1 }.start()).is_empty()
  }
}

test "the puzzle that promises a single answer has one" {
  expect winning_boards(puzzles[6].start()).size == 1
}

test "a hint about a flip leads to a win" {
  (index, name) = each((4, "B3"), (5, "B4"), (7, "C2"), (8, "A2"))
  game = puzzles[index].start().after(:flip(square_named(name)))
  expect not winning_boards(game).is_empty()
}
