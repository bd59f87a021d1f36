// How truth spreads over a board. This is Kripke's least fixed point: everything starts undecided,
// and a square gets a verdict only when the verdicts that were reached before it force one.
import ./cards { Cell }
import ./squares { Side, Square, neighbor, square_count }
import ./statements { Verdict }

pub type Cells = [Cell; square_count]

pub data Ruling {
  verdicts: [Verdict; square_count],
  // For a square that's decided, the step at which it was. A verdict rests only on those of earlier
  // steps. `settle` reaches one verdict in each step, and `distances` reaches a whole wave.
  steps: [Size; square_count],
}

// The verdict that a square deserves, if `known` gives the verdicts on the others. An empty square
// and the edge of the board are neither true nor false.
pub fn judge(cells: Cells, square: Square, known: fn(Square) -> Verdict) -> Verdict {
  match cells[square] {
    :empty => :undecided
    :stone(is_true) => if is_true { :truthful } else { :lying }
    :card(laid) => {
      statement = laid.showing()
      (first, second) = statement.sides()
      statement.judge(known_on(square, first, known), known_on(square, second, known))
    }
  }
}

fn known_on(square: Square, side: Side, known: fn(Square) -> Verdict) -> Verdict {
  if neighbor(square, side) is some(other) { known(other) } else { :undecided }
}

pub fn Ruling.known_before(self, step: Int, square: Square) -> Verdict {
  if @steps[square] < step { @verdicts[square] } else { :undecided }
}

// A square has the verdict that its neighbors' verdicts call for.
pub spec fn is_consistent_at(cells: Cells, ruling: Ruling, square: Square) -> Bool {
  ruling.verdicts[square] == judge(cells, square, other => ruling.verdicts[other])
}

// A square's verdict, if it has one, follows from earlier verdicts alone.
pub spec fn is_grounded_at(cells: Cells, ruling: Ruling, square: Square) -> Bool {
  ruling.verdicts[square] == :undecided
    or ruling.verdicts[square]
      == judge(cells, square, other => ruling.known_before(ruling.steps[square], other))
}

pub spec fn is_sound(cells: Cells, ruling: Ruling) -> Bool {
  every square: Square {
    is_consistent_at(cells, ruling, square) and is_grounded_at(cells, ruling, square)
  }
}

// Checks the squares in the given order, over and over, until nothing more can be decided.
pub fn settle(cells: Cells, order: [Square]) -> Ruling {
  require every square in 0..square_count { order.has(square) }
  claim is_sound(cells, result)
  claim terminates
  claim never panics

  var ruling = Ruling { verdicts: [:undecided; square_count], steps: [0; square_count] }
  var step: Size = 0
  loop {
    invariant every square: Square { is_grounded_at(cells, ruling, square) }
    invariant every square: Square { ruling.verdicts[square] == ruling.known_before(step, square) }
    invariant step + ruling.verdicts.count(verdict => verdict == :undecided) == square_count
    decreases square_count - step

    first_step = step
    for at, square in order {
      invariant every other: Square { is_grounded_at(cells, ruling, other) }
      invariant step + ruling.verdicts.count(verdict => verdict == :undecided) == square_count
      invariant if step == first_step {
        every other in order[..at] { is_consistent_at(cells, ruling, other) }
      }

      if ruling.verdicts[square] != :undecided { continue }
      verdict = judge(cells, square, other => ruling.verdicts[other])
      if verdict == :undecided { continue }
      ruling.verdicts[square] = verdict
      ruling.steps[square] = step
      step += 1
    }

    if step == first_step { return ruling }
  }
}
