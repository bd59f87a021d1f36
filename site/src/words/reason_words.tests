import ../rules/reasons { chain, tangled_board }
import ../rules/squares { all_squares, square_named }
import ../rules/truth { Cells }

fn explain(name: Str) -> List<Text> {
  board = tangled_board()
  inferences = chain(board, square_named(name))
  [chain_summary(board, inferences)]
    + inferences.map(inference => inference_sentence(board, inference))
}

expect explain("E1") == ["This is solid ground. Nothing can change it.", "It's simply false."]

expect explain("C1") == [
  "Its reasons reach solid ground at A1 and E1.",
  "B1 is true and D1 is true, so it's true.",
  "A1 is true, so it's true.",
  "It's simply true.",
  "E1 is false, so it's true.",
  "It's simply false.",
]

expect explain("A4") == [
  "Nothing grounds it. Its reasons go round in a circle through B4 and C4.",
  "B4 is undecided, so it's undecided.",
  "C4 is undecided, so it's undecided.",
  "B4 is undecided, so it's undecided.",
]

expect explain("E3") == [
  "Nothing grounds it. Its reasons fall off the board at E2.",
  "E2 is undecided and E4 is true, so it's undecided.",
  "E2 points off the board, so it's undecided.",
]

test "every chain is said to end somewhere" (cells: Cells) {
  board = Board(cells)
  for start in all_squares {
    if cells[start] is not :card(_) { continue }
    summary = chain_summary(board, chain(board, start))
    if board.verdict(start) == :undecided {
      expect ["in a circle", "run out at", "fall off"].any(ending => summary.contains(ending))
    } else {
      expect summary.starts_with("Its reasons reach solid ground at ")
    }
  }
}
