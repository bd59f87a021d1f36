// Working out a board's verdicts again in a shuffled order, slowly enough to watch.
import random
import ./board { Board }
import ./squares { Square, all_squares }
import ./statements { Verdict }
import ./theorems { verdicts_survive }
import ./truth { Ruling, settle }

// `step` is the number of verdicts that have been shown so far.
pub data Recheck { ruling: Ruling, step: Int = 0 }

pub fn Recheck.new(board: Board, seed: Int) -> Recheck {
  claim result.ruling.verdicts == board.ruling.verdicts

  var order = all_squares, rng = random.new(seed)
  rng.shuffle(edit order)
  ruling = settle(board.cells, order)
  proof verdicts_survive(board.cells, board.ruling, board.cells, ruling)
  proof verdicts_survive(board.cells, ruling, board.cells, board.ruling)
  Recheck { ruling }
}

pub fn Recheck.verdict(self, square: Square) -> Verdict { @ruling.known_before(@step, square) }

pub fn Recheck.is_done(self) -> Bool {
  all_squares.all(square => @verdict(square) == @ruling.verdicts[square])
}

// The squares that have been decided so far, in order.
pub fn Recheck.decided(self) -> List<Square> {
  all_squares
    .filter(square => @verdict(square) != :undecided)
    .sorted_by(square => @ruling.steps[square])
}
