import ./deal { deal }
import ./sketch { sketch_board }
import ./squares { all_squares, square_name, square_named }
import ./statements { judge_by_cases }
import ./truth { Cells }

pub fn tangled_board() -> Board {
  sketch_board("""
    T    b+<  g+H  b->  F
    .    g+h  b+^  .    b+>
    b+>  g+h  T    .    b+V
    b+>  g+>  b-<  .    T
    F    g+H  .    .    .
    """)
}

fn chain_on(board: Board, name: Str) -> Text {
  chain(board, square_named(name)).map(inference => square_name(inference.square)).join(" ")
}

fn chain_from(name: Str) -> Text { chain_on(tangled_board(), name) }

expect chain_from("A1") == "A1"
expect chain_from("C2") == "C2 C1 B1 A1 D1 E1"

test "a neighbor that wasn't needed is left out" { expect chain_from("B5") == "B5 A5" }

test "a true neighbor is no reason if it got its truth from this very card" {
  expect chain_from("B3") == "B3 C3"
  expect chain_from("A3") == "A3 B3 C3"
}

// A board that has nothing below its second row.
fn top_rows(sketch: Str) -> Board { sketch_board(sketch + " .".repeat(15)) }

test "of two neighbors that would each do, the one that's nearer to a stone is given" {
  board = top_rows("""
    T  b+<  b+<  b+h  b+v
    .  .    .    .    T
    """)
  expect chain_on(board, "D1") == "D1 E1 E2"
}

test "the nearer neighbor is given for a false card too" {
  board = top_rows("""
    F  b+<  b+H  F  .
    .  .    .    .  .
    """)
  expect board.verdict(square_named("C1")) == :lying
  expect chain_on(board, "C1") == "C1 D1"
}

test "at equal distances, the left or upper neighbor is given" {
  across = top_rows("""
    T  b+<  b+h  b+>  T
    .  .    .    .    .
    """)
  expect chain_on(across, "C1") == "C1 B1 A1"

  down = sketch_board("""
    .    .  .  .  .
    b+>  T  .  .  .
    b+i  .  .  .  .
    b+>  T  .  .  .
    .    .  .  .  .
    """)
  expect chain_on(down, "A3") == "A3 A2 B2"
}

test "a card that needs both neighbors is as far out as the further one" {
  board = sketch_board("""
    .    .    .    .    .
    T    b+H  b+v  .    .
    .    b+i  b+>  T    .
    .    b+>  b+>  T    .
    .    .    .    .    .
    """)

  // B2 is next to a stone, but also needs C2, which puts it at 3. B4 is at 2.
  expect chain_on(board, "B3") == "B3 B4 C4 D4"
}

test "a card that leads into a circle isn't part of it" {
  board = tangled_board()
  expect chain_from("A4") == "A4 B4 C4"
  expect all_squares.filter(square => is_in_a_circle(board, square)).map(square_name)
    == ["B4", "C4"]
}

test "a chain has no gaps, and reaches a stone just when its card is decided" (
  cells: Cells,
  start: Square,
) {
  board = Board(cells)
  inferences = chain(board, start)
  squares = inferences.map(inference => inference.square)
  expect squares[0] == start and Set.of(squares).size == squares.size
  expect inferences.all(inference => inference.leans_on.all(other => squares.has(other)))
  expect squares.any(square => cells[square] is :stone(_)) == (board.verdict(start) != :undecided)
}

// The rest is a slow model of `reasons`, from README.md's words. These are the ways to force a
// card's verdict, left or upper first: each neighbor that would do alone, or else the two together.
fn ways_to_force(board: Board, square: Square) -> List<List<Square>> {
  laid = board.card_at(square) else return []
  verdict = board.verdict(square)
  if verdict == :undecided { return [] }
  (statement, sides) = (laid.showing(), laid.showing().sides())
  (first, second) = (neighbor(square, sides.0), neighbor(square, sides.1))
  var ways = List<List<Square>>()
  if first is some(one) and judge_by_cases(statement, board.verdict(one), :undecided) == verdict {
    ways.push([one])
  }

  if second is some(one) and judge_by_cases(statement, :undecided, board.verdict(one)) == verdict {
    ways.push([one])
  }

  if ways.is_empty() and (first, second) is (some(one), some(other)) { ways.push([one, other]) }
  ways
}

fn furthest(way: [Square], lengths: [Int]) -> Int {
  way.map(square => lengths[square]).max() else panic("a way has a neighbor in it")
}

// Every card starts out of reach, and is brought nearer as many times as could matter.
fn shortest_lengths(board: Board) -> List<Int> {
  var lengths = all_squares.map(square => if board.cells[square] is :stone(_) { 0 } else { 99 })
  for _ in 0..25 {
    for square in all_squares {
      for way in ways_to_force(board, square) {
        lengths[square] = min(lengths[square], furthest(way, lengths) + 1)
      }
    }
  }

  lengths
}

fn expect_the_nearest_reasons(board: Board) {
  lengths = shortest_lengths(board)
  for square in all_squares {
    nearest = ways_to_force(board, square).min_by(way => furthest(way, lengths)) else continue
    expect chain(board, square)[0].leans_on == nearest
  }
}

test "on any board, each card's reasons are the nearest that would do" (cells: Cells) {
  expect_the_nearest_reasons(Board(cells))
}

// A drawn board has many stones, so its chains are short. Cards that are laid where they get a
// verdict make long ones.
test "at the end of a game, each card's reasons are the nearest that would do" (
  seed: u32,
  choices: [u8; 22],
) {
  var game = deal(seed, :blue)
  for choice in choices {
    lays = game.lays()
    decided = lays.filter(move => game.board_after(move).verdict(move.square()) != :undecided)
    moves = if decided.is_empty() { lays } else { decided }
    game = game.after(moves[choice % moves.size])
  }

  expect_the_nearest_reasons(game.board)
}
