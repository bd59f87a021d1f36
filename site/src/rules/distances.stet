// How far each verdict is from solid ground. A stone is at 0, and a card is one further than the
// neighbors that it needs. A board's own steps won't do for this, since they follow the order in
// which its squares happened to be checked.
import ./board { Board }
import ./squares { Square, square_count }
import ./theorems { verdicts_survive }
import ./truth { Ruling, is_grounded_at, is_sound, judge }

// A square's verdict, if it has one, couldn't have been reached in an earlier wave.
spec fn is_prompt_at(board: Board, waves: Ruling, square: Square) -> Bool {
  waves.verdicts[square] == :undecided
    or waves.steps[square] == 0
    or judge(board.cells, square, other => waves.known_before(waves.steps[square] - 1, other))
      == :undecided
}

// Truth spreads in waves, each of which sees only what the waves before it decided. A square's
// distance is the number of its wave.
pub fn distances(board: Board) -> [Size; square_count] {
  spec found = Ruling { verdicts: board.ruling.verdicts, steps: result }
  claim every square: Square {
    is_grounded_at(board.cells, found, square) and is_prompt_at(board, found, square)
  }

  claim terminates
  claim never panics

  var waves = Ruling { verdicts: [:undecided; square_count], steps: [0; square_count] }
  var wave: Size = 0
  loop {
    invariant every square: Square {
      is_grounded_at(board.cells, waves, square) and is_prompt_at(board, waves, square)
    }

    invariant every square: Square { waves.verdicts[square] == waves.known_before(wave, square) }
    invariant every square: Square {
      waves.verdicts[square] != :undecided
        or wave == 0
        or judge(board.cells, square, other => waves.known_before(wave - 1, other)) == :undecided
    }

    invariant wave + waves.verdicts.count(verdict => verdict == :undecided) <= square_count
    decreases square_count - wave

    earlier = copy waves
    for square in 0..square_count {
      invariant every other: Square {
        if other < square and earlier.verdicts[other] == :undecided {
          waves.steps[other] == wave
            and waves.verdicts[other] == judge(board.cells, other, known => earlier.verdicts[known])
        } else {
          waves.steps[other] == earlier.steps[other]
            and waves.verdicts[other] == earlier.verdicts[other]
        }
      }

      invariant waves.verdicts == earlier.verdicts
        or waves.verdicts.count(verdict => verdict == :undecided)
          < earlier.verdicts.count(verdict => verdict == :undecided)

      if earlier.verdicts[square] != :undecided { continue }
      waves.verdicts[square] = judge(board.cells, square, other => earlier.verdicts[other])
      waves.steps[square] = wave
    }

    if waves.verdicts == earlier.verdicts {
      proof verdicts_survive(board.cells, board.ruling, board.cells, waves)
      proof verdicts_survive(board.cells, waves, board.cells, board.ruling)
      return waves.steps
    }

    wave += 1
  }
}
