// A chain of reasons, in English.
import ../rules/board { Board }
import ../rules/reasons { Inference, is_in_a_circle, neighbors_named, points_off_the_board }
import ../rules/squares { Square, square_name }
import ./lists { listed }

// Where a whole chain leads.
pub fn chain_summary(board: Board, chain: [Inference]) -> Text {
  squares = chain.map(inference => inference.square)
  if board.cells[squares[0]] is :stone(_) { return "This is solid ground. Nothing can change it." }
  stones = squares.filter(square => board.cells[square] is :stone(_))
  if not stones.is_empty() { return "Its reasons reach solid ground at {names(stones)}." }

  circle = squares.filter(square => is_in_a_circle(board, square))
  gaps = squares.filter(square => board.is_empty_at(square))
  edges = squares.filter(square => points_off_the_board(board, square))
  var ends = List<Text>()
  if not circle.is_empty() { ends.push("go round in a circle through {names(circle)}") }
  if not gaps.is_empty() { ends.push("run out at {names(gaps)}") }
  if not edges.is_empty() { ends.push("fall off the board at {names(edges)}") }
  "Nothing grounds it. Its reasons {ends.join(", and ")}."
}

// How one square follows from its neighbors.
pub fn inference_sentence(board: Board, inference: Inference) -> Text {
  verdict = board.verdict(inference.square)
  match board.cells[inference.square] {
    :empty => "It's neither true nor false."
    :stone(_) => "It's simply {verdict.word}."
    :card(_) => "{listed(premises(board, inference))}, so it's {verdict.word}."
  }
}

// For an undecided card, everything that it names is given, to show that none of it was enough.
fn premises(board: Board, inference: Inference) -> List<Text> {
  if board.verdict(inference.square) != :undecided {
    return inference.leans_on.map(other => premise(board, other))
  }

  var named = neighbors_named(board, inference.square).map(other => premise(board, other))
  if points_off_the_board(board, inference.square) {
    named.push("{square_name(inference.square)} points off the board")
  }

  named
}

fn premise(board: Board, square: Square) -> Text {
  state = if board.is_empty_at(square) { "empty" } else { board.verdict(square).word }
  "{square_name(square)} is {state}"
}

fn names(squares: [Square]) -> Text { listed(squares.map(square_name)) }
