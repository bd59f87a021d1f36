import ./sketch { sketch_board }
import ./squares { all_squares, square_name, square_named }
import ./truth { Cells }

pub fn tangled_board() -> Board {
  sketch_board("""
    T    b+<  g+H  b->  F
    .    g+h  b+^  .    b+>
    b+>  g+h  T    .    b+V
    b+>  g+>  b-<  .    T
    F    g+H  .    .    .
    """)
}

fn chain_from(name: Str) -> Text {
  chain(tangled_board(), square_named(name)).map(link => square_name(link.square)).join(" ")
}

expect chain_from("A1") == "A1"
expect chain_from("C2") == "C2 C1 B1 A1 D1 E1"

test "a neighbor that wasn't needed is left out" { expect chain_from("B5") == "B5 A5" }

test "a true neighbor is no reason if it got its truth from this very card" {
  expect chain_from("B3") == "B3 C3"
  expect chain_from("A3") == "A3 B3 C3"
}

test "a card that leads into a circle isn't part of it" {
  board = tangled_board()
  expect chain_from("A4") == "A4 B4 C4"
  expect all_squares.filter(square => is_in_a_circle(board, square)).map(square_name)
    == ["B4", "C4"]
}

test "a chain has no gaps, and reaches a stone just when its card is decided" (
  cells: Cells,
  start: Square,
) {
  board = Board(cells)
  links = chain(board, start)
  squares = links.map(link => link.square)
  expect squares[0] == start and Set.of(squares).size == squares.size
  expect links.all(link => link.leans_on.all(other => squares.has(other)))
  expect squares.any(square => cells[square] is :stone(_)) == (board.verdict(start) != :undecided)
}
