// Going over a duel, to find what each of a person's turns cost.
import ./advice { Turn, is_legal_and_exact, weigh }
import ./game { Move }
import ./record { Record }
import ./squares { Square }

// `number` is that of the turn's lay, and `start` is how many moves came before the turn.
pub data Finding { number: Size, start: Size, played: Turn, advised: Turn }

pub fn Finding.cost(self) -> Int {
  claim result >= 0
  claim result == @advised.worth - @played.worth or (result == 0 and @played.worth > @advised.worth)

  max(@advised.worth - @played.worth, 0)
}

// The numbers of the lays that people have made.
pub fn turns_to_review(duel: Record) -> List<Size> {
  duel.events()
    .filter(event => event.move is :lay(_, _) and duel.setup.is_person(event.player))
    .map(event => event.number)
}

// Sets the turn that ended with that lay beside the advised one.
pub fn review_turn(duel: Record, number: Size) -> Finding {
  require 1 <= number <= duel.moves.size

  // It's the whole of the turn that was played, with any flip.
  claim result.number == number and result.start < number
  claim duel.moves[result.start..number] == result.played.moves()
  claim result.played.flip is not none
    or result.start == 0
    or duel.moves[result.start - 1] is :lay(_, _)

  // The advice is what a hint would have given then, so no later move comes into it.
  spec then = duel.up_to(result.start)
  claim then.advice() == result.advised
  claim is_legal_and_exact(then.game(), result.played)
  claim is_legal_and_exact(then.game(), result.advised)

  // Nobody is blamed for doing as they were advised.
  claim if result.played.moves() == result.advised.moves() { result.cost() == 0 }

  :lay(slot, square) = duel.moves[number - 1] else panic("a turn ends with a lay")
  flip: Square? = if number > 1 and duel.moves[number - 2] is :flip(flipped) {
    flipped
  } else {
    none
  }

  start = number - 1 - Int(flip is not none)
  before = duel.up_to(start)
  advised = before.advice() else panic("only a duel is reviewed")
  Finding { number, start, played: weigh(before.game(), flip, slot, square), advised }
}

// The findings that get a mark.
pub fn marks_among(findings: [Finding]) -> List<Finding> {
  claim every finding: Finding {
    result.has(finding) == (findings.has(finding) and finding.played.worth < finding.advised.worth)
  }

  findings.filter(finding => finding.cost() > 0)
}

pub fn costliest(marks: [Finding]) -> Finding? {
  claim (result is none) == marks.is_empty()
  claim if result is some(worst) {
    marks.has(worst) and every mark in marks {
      mark.cost() < worst.cost() or (mark.cost() == worst.cost() and mark.number >= worst.number)
    }
  }

  marks.min_by(mark => (-mark.cost(), mark.number))
}
