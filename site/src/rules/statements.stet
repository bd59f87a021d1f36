// What a card can say about its neighbors, and when that's true. This is Kleene's strong logic of
// three values.
import ./squares { Side }

pub table Verdict | word: Str {
  truthful        | "true"
  lying           | "false"
  undecided       | "undecided"
}

pub type Pair = beside | above_and_below

// A card that vouches says that its neighbors are true, and one that accuses says they're false.
pub type Stance = vouches | accuses

pub type Statement =
  | one(Side, Stance)
  | both(Pair, Stance)
  | either(Pair, Stance)
  | agree(Pair)
  | disagree(Pair)

spec fn is_about(statement: Statement, side: Side) -> Bool {
  match statement {
    :one(named, _) => side == named
    :both(pair, _) | :either(pair, _) | :agree(pair) | :disagree(pair) =>
      (pair == :beside) == (side is :left | :right)
  }
}

// What a statement means in everyday logic, where each neighbor is plainly true or false.
spec fn is_so(statement: Statement, first: Bool, second: Bool) -> Bool {
  true_count = Int(first) + Int(second)
  match statement {
    :one(_, stance) => first == (stance == :vouches)
    :both(_, :vouches) => true_count == 2
    :both(_, :accuses) => true_count == 0
    :either(_, :vouches) => true_count > 0
    :either(_, :accuses) => true_count < 2
    :agree(_) => true_count != 1
    :disagree(_) => true_count == 1
  }
}

spec fn could_be(verdict: Verdict, is_true: Bool) -> Bool {
  verdict == :undecided or is_true == (verdict == :truthful)
}

// The statement has this outcome, however its undecided neighbors might turn out.
spec fn is_forced(statement: Statement, first: Verdict, second: Verdict, outcome: Bool) -> Bool {
  every one in [true, false] {
    every other in [true, false] {
      if could_be(first, one) and could_be(second, other) {
        is_so(statement, one, other) == outcome
      }
    }
  }
}

// The sides that a statement is about. One that's about a single side gives it twice.
pub fn Statement.sides(self) -> (Side, Side) {
  claim every side: Side {
    (side == result.0 or side == result.1) == is_about(self, side)
  }

  match self {
    :one(side, _) => (side, side)
    :both(pair, _) | :either(pair, _) | :agree(pair) | :disagree(pair) => if pair == :beside {
      (:left, :right)
    } else {
      (:above, :below)
    }
  }
}

// The verdict on a statement, given the verdicts on its two sides.
pub fn Statement.judge(self, first: Verdict, second: Verdict) -> Verdict {
  claim if first == :undecided and second == :undecided { result == :undecided }
  claim if first != :undecided and second != :undecided { result != :undecided }
  claim (result == :truthful) == is_forced(self, first, second, true)
  claim (result == :lying) == is_forced(self, first, second, false)

  match self {
    :one(_, stance) => stance.judge(first)
    :both(_, stance) => both_hold(stance.judge(first), stance.judge(second))
    :either(_, stance) => either_holds(stance.judge(first), stance.judge(second))
    :agree(_) => are_alike(first, second)
    :disagree(_) => opposite(are_alike(first, second))
  }
}

fn Stance.judge(self, neighbor: Verdict) -> Verdict {
  if self == :vouches { neighbor } else { opposite(neighbor) }
}

table opposite(verdict: Verdict) -> Verdict {
  :truthful  => :lying
  :lying     => :truthful
  :undecided => :undecided
}

table both_hold(first: Verdict, second: Verdict) -> Verdict {
  :truthful | :truthful => :truthful
  :lying    | _         => :lying
  _         | :lying    => :lying
  _         | _         => :undecided
}

table either_holds(first: Verdict, second: Verdict) -> Verdict {
  :lying    | :lying    => :lying
  :truthful | _         => :truthful
  _         | :truthful => :truthful
  _         | _         => :undecided
}

fn are_alike(first: Verdict, second: Verdict) -> Verdict {
  if first == :undecided or second == :undecided { return :undecided }
  if first == second { :truthful } else { :lying }
}
