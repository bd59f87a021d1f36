import ./sketch { sketch_board }
import ./squares { all_squares, square_name, square_named }
import ./truth { Cells }

pub fn tangled_board() -> Board {
  sketch_board("""
    T    b+<  g+H  b->  F
    .    g+h  b+^  .    b+>
    b+>  g+h  T    .    b+V
    b+>  g+>  b-<  .    T
    F    g+H  .    .    .
    """)
}

fn chain_on(board: Board, name: Str) -> Text {
  chain(board, square_named(name)).map(link => square_name(link.square)).join(" ")
}

fn chain_from(name: Str) -> Text { chain_on(tangled_board(), name) }

expect chain_from("A1") == "A1"
expect chain_from("C2") == "C2 C1 B1 A1 D1 E1"

test "a neighbor that wasn't needed is left out" { expect chain_from("B5") == "B5 A5" }

test "a true neighbor is no reason if it got its truth from this very card" {
  expect chain_from("B3") == "B3 C3"
  expect chain_from("A3") == "A3 B3 C3"
}

// A board that has nothing below its second row.
fn top_rows(sketch: Str) -> Board { sketch_board(sketch + " .".repeat(15)) }

test "of two neighbors that would each do, the one that's nearer to a stone is given" {
  board = top_rows("""
    T  b+<  b+<  b+h  b+v
    .  .    .    .    T
    """)
  expect chain_on(board, "D1") == "D1 E1 E2"
}

test "the nearer neighbor is given for a false card too" {
  board = top_rows("""
    F  b+<  b+H  F  .
    .  .    .    .  .
    """)
  expect board.verdict(square_named("C1")) == :lying
  expect chain_on(board, "C1") == "C1 D1"
}

test "at equal distances, the left or upper neighbor is given" {
  across = top_rows("""
    T  b+<  b+h  b+>  T
    .  .    .    .    .
    """)
  expect chain_on(across, "C1") == "C1 B1 A1"

  down = sketch_board("""
    .    .  .  .  .
    b+>  T  .  .  .
    b+i  .  .  .  .
    b+>  T  .  .  .
    .    .  .  .  .
    """)
  expect chain_on(down, "A3") == "A3 A2 B2"
}

test "a card that needs both neighbors is as far out as the further one" {
  board = sketch_board("""
    .    .    .    .    .
    T    b+H  b+v  .    .
    .    b+i  b+>  T    .
    .    b+>  b+>  T    .
    .    .    .    .    .
    """)

  // B2 is next to a stone, but also needs C2, which puts it at 3. B4 is at 2.
  expect chain_on(board, "B3") == "B3 B4 C4 D4"
}

test "a card that leads into a circle isn't part of it" {
  board = tangled_board()
  expect chain_from("A4") == "A4 B4 C4"
  expect all_squares.filter(square => is_in_a_circle(board, square)).map(square_name)
    == ["B4", "C4"]
}

test "a chain has no gaps, and reaches a stone just when its card is decided" (
  cells: Cells,
  start: Square,
) {
  board = Board(cells)
  links = chain(board, start)
  squares = links.map(link => link.square)
  expect squares[0] == start and Set.of(squares).size == squares.size
  expect links.all(link => link.leans_on.all(other => squares.has(other)))
  expect squares.any(square => cells[square] is :stone(_)) == (board.verdict(start) != :undecided)
}
