// Why a square has its verdict.
import ./board { Board }
import ./distances { distances }
import ./squares { Side, Square, neighbor, square_count }
import ./statements { Verdict }
import ./truth { Cells, judge }

// A square in a chain, with the neighbors that account for its verdict.
pub data Inference { key square: Square, leans_on: List<Square> }

// There's a card on `square`, and what it says is about `other`.
spec fn speaks_of(cells: Cells, square: Square, other: Square) -> Bool {
  :card(laid) = cells[square] else return false
  (first, second) = laid.showing().sides()
  neighbor(square, first) == other or neighbor(square, second) == other
}

// The verdicts on `given` would force the one on `square`, even if nothing else were known.
spec fn are_enough(board: Board, given: [Square], square: Square) -> Bool {
  judge(board.cells, square, other => if given.has(other) {
    board.verdict(other)
  } else {
    Verdict.undecided
  }) == board.verdict(square)
}

// The neighbors that decide a square. If either would do alone, it's the one that's nearer to solid
// ground, or else the left or upper one.
pub fn reasons(board: Board, square: Square) -> List<Square> {
  require board.verdict(square) != :undecided

  claim are_enough(board, result, square)

  // Each is a neighbor that the card names.
  claim every reason in result { speaks_of(board.cells, square, reason) }

  // A card is one further out than the furthest of them, so following reasons never goes round in a
  // circle.
  spec away = distances(board)
  claim every reason in result { away[reason] < away[square] }
  claim if result.is_empty() {
    away[square] == 0
  } else {
    any reason in result { away[reason] + 1 == away[square] }
  }

  // So it has to stop somewhere, and that can only be at a stone.
  claim result.is_empty() == (board.cells[square] is :stone(_))

  // If any neighbor would do alone, just one is given, and no other is nearer. Of two that are as
  // near, the left or upper one has the lower number.
  claim every other: Square {
    if speaks_of(board.cells, square, other) and are_enough(board, [other], square) {
      result.size == 1 and (away[result[0]], result[0]) <= (away[other], other)
    }
  }

  claim never panics

  laid = board.card_at(square) else return []
  (first_side, second_side) = laid.showing().sides()
  (first, second) = (neighbor(square, first_side), neighbor(square, second_side))
  distance = distances(board)
  if first is some(reason) and is_nearest_way(board, distance, reason, square) { return [reason] }
  if second is some(reason) and is_nearest_way(board, distance, reason, square) { return [reason] }
  (some(one), some(other)) = (first, second) else panic("a verdict always has its reasons")
  [one, other]
}

// A neighbor that would do alone, and is nearer than the card itself, is as near as any such can
// be.
fn is_nearest_way(
  board: Board,
  distance: [Size; square_count],
  reason: Square,
  square: Square,
) -> Bool {
  alone = judge(board.cells, square, other => if other == reason {
    board.verdict(other)
  } else {
    Verdict.undecided
  })

  distance[reason] < distance[square] and alone == board.verdict(square)
}

fn sides_named(board: Board, square: Square) -> List<Side> {
  laid = board.card_at(square) else return []
  (first, second) = laid.showing().sides()
  if first == second { [first] } else { [first, second] }
}

pub fn points_off_the_board(board: Board, square: Square) -> Bool {
  sides_named(board, square).any(side => neighbor(square, side) is none)
}

pub fn neighbors_named(board: Board, square: Square) -> List<Square> {
  sides_named(board, square).filter_map(side => neighbor(square, side))
}

// An undecided card has no reasons, but it does have neighbors that it's waiting for.
fn leans_on(board: Board, square: Square) -> List<Square> {
  claim if board.verdict(square) != :undecided {
    result == reasons(board, square)
  } else {
    every other: Square {
      result.has(other)
        == (speaks_of(board.cells, square, other) and board.verdict(other) == :undecided)
    }
  }

  if board.verdict(square) != :undecided { return reasons(board, square) }
  neighbors_named(board, square).filter(other => board.verdict(other) == :undecided)
}

spec fn includes(inferences: [Inference], square: Square) -> Bool {
  any inference in inferences { inference.square == square }
}

spec fn is_leaned_on(inferences: [Inference], square: Square) -> Bool {
  any inference in inferences { inference.leans_on.has(square) }
}

// `start` and all that it leans on, each once. One branch is followed to its end before the next.
pub fn chain(board: Board, start: Square) -> List<Inference> {
  claim result.size > 0 and result[0].square == start

  // It has no gaps: each inference gives all of its reasons, and each of those has an inference of
  // its own.
  claim every inference in result { inference.leans_on == leans_on(board, inference.square) }
  claim every inference in result {
    every reason in inference.leans_on { includes(result, reason) }
  }

  // It has nothing to spare: each later inference is a reason for an earlier one, and none is
  // repeated.
  claim every at in 1..result.size { is_leaned_on(result[..at], result[at].square) }
  claim every at in 0..result.size { not includes(result[..at], result[at].square) }

  // A verdict never rests on a square that has none, and no decided square is blamed for a doubt.
  claim every inference in result {
    (board.verdict(inference.square) == :undecided) == (board.verdict(start) == :undecided)
  }

  claim terminates
  claim never panics

  var inferences = List<Inference>(), pending: List<Square> = [start]
  while pending.pop() is some(square) {
    invariant if inferences.is_empty() { pending == [start] } else { inferences[0].square == start }
    invariant every inference in inferences {
      every reason in inference.leans_on { includes(inferences, reason) or pending.has(reason) }
    }

    invariant inferences.is_empty()
      or every waiting in pending { is_leaned_on(inferences, waiting) }
    invariant every waiting in pending {
      (board.verdict(waiting) == :undecided) == (board.verdict(start) == :undecided)
    }

    invariant every at in 0..inferences.size {
      not includes(inferences[..at], inferences[at].square)
    }

    decreases (square_count - inferences.size, pending.size)

    if inferences.any(inference => inference.square == square) { continue }
    supports = leans_on(board, square)
    pending.append(supports.reversed())
    inferences.push(Inference { square, leans_on: supports })

    // No square has two inferences, so there can't be more inferences than squares.
    proof pigeonhole_in_range(inferences, inference => inference.square, 0, square_count)
  }

  inferences
}

pub fn is_in_a_circle(board: Board, square: Square) -> Bool {
  chain(board, square).any(inference => inference.leans_on.has(square))
}

// A chain leaves out nothing that matters. Any board that has the same cards and stones on the
// chain's squares gives the same verdict, whatever is on the rest.
pub proof fn chain_is_the_whole_story(board: Board, start: Square, other: Board) {
  require board.verdict(start) != :undecided
  require every inference in chain(board, start) {
    other.cells[inference.square] == board.cells[inference.square]
  }

  claim other.verdict(start) == board.verdict(start)

  verdict_carries_over(board, chain(board, start), other, chain(board, start)[0])
}

// This goes by induction on the inference's distance from solid ground.
proof fn verdict_carries_over(
  board: Board,
  inferences: [Inference],
  other: Board,
  inference: Inference,
) {
  spec away = distances(board)

  require inferences.has(inference)
  require every member in inferences {
    board.verdict(member.square) != :undecided
      and are_enough(board, member.leans_on, member.square)
      and other.cells[member.square] == board.cells[member.square]
      and every reason in member.leans_on {
        includes(inferences, reason) and away[reason] < away[member.square]
      }
  }

  claim other.verdict(inference.square) == board.verdict(inference.square)

  decreases away[inference.square]

  prove every earlier in inferences {
    if inference.leans_on.has(earlier.square) {
      other.verdict(earlier.square) == board.verdict(earlier.square)
    }
  } by {
    verdict_carries_over(board, inferences, other, earlier)
  }

  prove every reason in inference.leans_on { other.verdict(reason) == board.verdict(reason) }
}
