// Why a square has its verdict.
import ./board { Board }
import ./squares { Side, Square, neighbor }
import ./statements { Verdict }
import ./truth { judge }

// A square in a chain, with the neighbors that account for its verdict.
pub data Link { key square: Square, leans_on: List<Square> }

// The neighbors that decided a square, leaving out one that wasn't needed.
pub fn reasons(board: Board, square: Square) -> List<Square> {
  require board.verdict(square) != :undecided

  // They'd force the verdict, even if nothing else were known.
  claim judge(board.cells, square, other => if result.has(other) {
    board.verdict(other)
  } else {
    Verdict.undecided
  }) == board.verdict(square)

  // Each was decided earlier, so following reasons never goes round in a circle.
  claim every reason in result { came_before(board, reason, square) }

  // So it has to stop somewhere, and that can only be at a stone.
  claim result.is_empty() == (board.cells[square] is :stone(_))
  claim never panics

  laid = board.card_at(square) else return []
  (first_side, second_side) = laid.showing().sides()
  (first, second) = (neighbor(square, first_side), neighbor(square, second_side))
  if first is some(reason) and is_enough(board, reason, square) { return [reason] }
  if second is some(reason) and is_enough(board, reason, square) { return [reason] }
  (some(one), some(other)) = (first, second) else panic("a verdict always has its reasons")
  [one, other]
}

fn came_before(board: Board, reason: Square, square: Square) -> Bool {
  board.ruling.known_before(board.ruling.steps[square], reason) != :undecided
}

fn is_enough(board: Board, reason: Square, square: Square) -> Bool {
  alone = judge(board.cells, square, other => if other == reason {
    board.verdict(other)
  } else {
    Verdict.undecided
  })

  came_before(board, reason, square) and alone == board.verdict(square)
}

fn sides_named(board: Board, square: Square) -> List<Side> {
  laid = board.card_at(square) else return []
  (first, second) = laid.showing().sides()
  if first == second { [first] } else { [first, second] }
}

pub fn points_off_the_board(board: Board, square: Square) -> Bool {
  sides_named(board, square).any(side => neighbor(square, side) is none)
}

pub fn neighbors_named(board: Board, square: Square) -> List<Square> {
  sides_named(board, square).filter_map(side => neighbor(square, side))
}

// An undecided card has no reasons, but it does have neighbors that it's waiting for.
fn leans_on(board: Board, square: Square) -> List<Square> {
  if board.verdict(square) != :undecided { return reasons(board, square) }
  neighbors_named(board, square).filter(other => board.verdict(other) == :undecided)
}

// `start` and all that it leans on, each once. One branch is followed to its end before the next.
pub fn chain(board: Board, start: Square) -> List<Link> {
  var links = List<Link>(), pending: List<Square> = [start]
  while pending.pop() is some(square) {
    if links.any(link => link.square == square) { continue }
    supports = leans_on(board, square)
    pending.append(supports.reversed())
    links.push(Link { square, leans_on: supports })
  }

  links
}

pub fn is_in_a_circle(board: Board, square: Square) -> Bool {
  chain(board, square).any(link => link.leans_on.has(square))
}
