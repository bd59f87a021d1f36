// What follows from the way that truth spreads. None of this runs: it's all proved.
import ./cards { Laid }
import ./squares { Side, Square, neighbor, square_count }
import ./statements { Verdict }
import ./truth { Cells, Ruling, is_sound, judge, settle }

// Whatever order a board is checked in, each square gets the same verdict.
pub proof fn order_never_matters(cells: Cells, one: [Square], other: [Square]) {
  require every square in 0..square_count { one.has(square) and other.has(square) }
  claim settle(cells, one).verdicts == settle(cells, other).verdicts

  verdicts_survive(cells, settle(cells, one), cells, settle(cells, other))
  verdicts_survive(cells, settle(cells, other), cells, settle(cells, one))
}

// A stone is just what it says, whatever the cards say, and an empty square is never decided.
pub proof fn facts_are_fixed(cells: Cells, ruling: Ruling, square: Square) {
  require is_sound(cells, ruling)
  claim if cells[square] is :stone(true) { ruling.verdicts[square] == :truthful }
  claim if cells[square] is :stone(false) { ruling.verdicts[square] == :lying }
  claim if cells[square] is :empty { ruling.verdicts[square] == :undecided }
}

// A card is judged by the side that's up, and the edge of the board is neither true nor false.
pub proof fn cards_are_judged_by_their_faces(
  cells: Cells,
  ruling: Ruling,
  square: Square,
  laid: Laid,
) {
  require is_sound(cells, ruling), cells[square] == :card(laid)

  spec face = if laid.is_flipped { laid.card.back } else { laid.card.front }
  claim ruling.verdicts[square] == face.judge(
    verdict_on(ruling, square, face.sides().0),
    verdict_on(ruling, square, face.sides().1),
  )
}

spec fn verdict_on(ruling: Ruling, square: Square, side: Side) -> Verdict {
  other = neighbor(square, side) else return :undecided
  ruling.verdicts[other]
}

// The second board has all that the first has, and perhaps more.
pub spec fn grows_into(cells: Cells, larger: Cells) -> Bool {
  every square: Square { cells[square] is :empty or cells[square] == larger[square] }
}

// Filling empty squares never overturns a verdict.
pub proof fn verdicts_survive(cells: Cells, ruling: Ruling, larger: Cells, later: Ruling) {
  require is_sound(cells, ruling), is_sound(larger, later), grows_into(cells, larger)
  claim every square: Square {
    ruling.verdicts[square] == :undecided or ruling.verdicts[square] == later.verdicts[square]
  } by {
    verdict_survives(cells, ruling, larger, later, square)
  }
}

// This goes by induction on the step at which the square was decided.
proof fn verdict_survives(
  cells: Cells,
  ruling: Ruling,
  larger: Cells,
  later: Ruling,
  square: Square,
) {
  require is_sound(cells, ruling), is_sound(larger, later), grows_into(cells, larger)
  claim ruling.verdicts[square] == :undecided or ruling.verdicts[square] == later.verdicts[square]
  decreases ruling.steps[square]

  :card(laid) = cells[square] else return
  (first, second) = laid.showing().sides()
  if neighbor(square, first) is some(other) and ruling.steps[other] < ruling.steps[square] {
    verdict_survives(cells, ruling, larger, later, other)
  }

  if neighbor(square, second) is some(other) and ruling.steps[other] < ruling.steps[square] {
    verdict_survives(cells, ruling, larger, later, other)
  }
}

// A circle is any group of squares, none of which can be decided from the verdicts outside it.
spec fn is_circle(cells: Cells, ruling: Ruling, group: [Square]) -> Bool {
  every member in group {
    judge(cells, member, other => if group.has(other) {
      Verdict.undecided
    } else {
      ruling.verdicts[other]
    }) == :undecided
  }
}

// A circle can never prove itself, or disprove itself either.
pub proof fn circles_stay_undecided(cells: Cells, ruling: Ruling, group: [Square], member: Square) {
  require is_sound(cells, ruling), is_circle(cells, ruling, group), group.has(member)
  claim ruling.verdicts[member] == :undecided
  decreases ruling.steps[member]

  // No member can have been the first to be decided.
  prove every other in group {
    if ruling.steps[other] < ruling.steps[member] { ruling.verdicts[other] == :undecided }
  } by {
    if ruling.steps[other] < ruling.steps[member] {
      circles_stay_undecided(cells, ruling, group, other)
    }
  }
}

spec fn speaks_only_of(cells: Cells, square: Square, group: [Square]) -> Bool {
  :card(laid) = cells[square] else return false
  (first, second) = laid.showing().sides()
  every other: Square {
    if neighbor(square, first) == other or neighbor(square, second) == other { group.has(other) }
  }
}

// The same harm, put without any word on how a card is judged: cards that speak only of each other
// get no verdict, whatever they say and whatever else is on the board.
pub proof fn gossip_proves_nothing(cells: Cells, ruling: Ruling, group: [Square], member: Square) {
  require is_sound(cells, ruling), group.has(member)
  require every square in group { speaks_only_of(cells, square, group) }
  claim ruling.verdicts[member] == :undecided

  circles_stay_undecided(cells, ruling, group, member)
}
