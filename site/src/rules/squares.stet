// The board's squares, and which of them are neighbors.

pub const board_width = 5
pub const square_count = board_width * board_width

// Squares are numbered along each row, starting at the top left.
pub type Square = Int where 0 <= it < square_count

pub type Side = above | right | below | left

pub const all_squares: List<Square> = List.filled_by(square_count, number => Square(number))

// Scores and searches go through `all_squares`, so it mustn't skip a square or repeat one.
pub proof fn each_square_is_listed_once() {
  claim all_squares.size == 25
  claim every square: Square { all_squares[square] == square and all_squares.has(square) }
  claim all_squares.strictly_sorted((a, b) => a < b)
}

pub fn column(square: Square) -> Int { square % board_width }
pub fn row(square: Square) -> Int { square / board_width }

// Returns none at the edge of the board.
pub fn neighbor(square: Square, side: Side) -> Square? {
  spec x = square % 5 + Int(side == :right) - Int(side == :left)
  spec y = square / 5 + Int(side == :below) - Int(side == :above)
  claim if 0 <= x < 5 and 0 <= y < 5 {
    result is some(other) and other == y * 5 + x
  } else {
    result is none
  }

  match side {
    :above if row(square) > 0 => square - board_width
    :below if row(square) < board_width - 1 => square + board_width
    :left if column(square) > 0 => square - 1
    :right if column(square) < board_width - 1 => square + 1
    else => none
  }
}

pub const column_letters = ["A", "B", "C", "D", "E"]

// Squares are named as a spreadsheet's cells are, from A1 to E5.
pub fn square_name(square: Square) -> Text { "{column_letters[column(square)]}{row(square) + 1}" }

// This is for names that are written in the source, so a wrong one is a bug.
pub fn square_named(name: Str) -> Square {
  all_squares.first_where(square => square_name(square) == name) else panic("no such square")
}
