// What a move does to the verdicts on the board.
import ./board { Board }
import ./cards { Player }
import ./squares { Square, all_squares }
import ./statements { Verdict }

pub data Change { key square: Square, owner: Player, from: Verdict, to: Verdict }

// The cards whose verdicts differ after a move at `origin`, in the order that the cascade reaches
// them.
pub fn changes(before: Board, after: Board, origin: Square) -> List<Change> {
  // A flip's preview is made from this, so it misses no card and is wrong about none.
  claim every square: Square {
    if after.cells[square] is :card(_) and before.verdict(square) != after.verdict(square) {
      any change in result { change.square == square }
    }
  }

  claim every change in result {
    change.from == before.verdict(change.square)
      and change.to == after.verdict(change.square)
      and change.from != change.to
      and after.cells[change.square] is :card(laid)
      and laid.owner == change.owner
  }

  found = all_squares.filter_map(square => change_at(before, after, square))
  found.sorted_by(change => {
    // Cards lose their ground in the same order as they gained it.
    board = if change.to == :undecided { before } else { after }
    (change.square != origin, board.ruling.steps[change.square])
  })
}

fn change_at(before: Board, after: Board, square: Square) -> Change? {
  laid = try after.card_at(square)
  (from, to) = (before.verdict(square), after.verdict(square))
  if from == to { none } else { Change { square, owner: laid.owner, from, to } }
}
