// What a card can say about its neighbors, and when that's true. This is Kleene's strong logic of
// three values.
import ./squares { Side }

pub table Verdict | word: Str {
  truthful        | "true"
  lying           | "false"
  undecided       | "undecided"
}

pub type Pair = beside | above_and_below

// A card that vouches says that its neighbors are true, and one that accuses says they're false.
pub type Stance = vouches | accuses

pub type Statement =
  | one(Side, Stance)
  | both(Pair, Stance)
  | either(Pair, Stance)
  | agree(Pair)
  | disagree(Pair)

// The sides that a statement is about. One that's about a single side gives it twice.
pub fn Statement.sides(self) -> (Side, Side) {
  match self {
    :one(side, _) => (side, side)
    :both(pair, _) | :either(pair, _) | :agree(pair) | :disagree(pair) => if pair == :beside {
      (:left, :right)
    } else {
      (:above, :below)
    }
  }
}

// The verdict on a statement, given the verdicts on its two sides.
pub fn Statement.judge(self, first: Verdict, second: Verdict) -> Verdict {
  claim if first == :undecided and second == :undecided { result == :undecided }
  claim if first != :undecided and second != :undecided { result != :undecided }

  match self {
    :one(_, stance) => stance.judge(first)
    :both(_, stance) => both_hold(stance.judge(first), stance.judge(second))
    :either(_, stance) => either_holds(stance.judge(first), stance.judge(second))
    :agree(_) => are_alike(first, second)
    :disagree(_) => opposite(are_alike(first, second))
  }
}

fn Stance.judge(self, neighbor: Verdict) -> Verdict {
  if self == :vouches { neighbor } else { opposite(neighbor) }
}

table opposite(verdict: Verdict) -> Verdict {
  :truthful  => :lying
  :lying     => :truthful
  :undecided => :undecided
}

table both_hold(first: Verdict, second: Verdict) -> Verdict {
  :truthful | :truthful => :truthful
  :lying    | _         => :lying
  _         | :lying    => :lying
  _         | _         => :undecided
}

table either_holds(first: Verdict, second: Verdict) -> Verdict {
  :lying    | :lying    => :lying
  :truthful | _         => :truthful
  _         | :truthful => :truthful
  _         | _         => :undecided
}

fn are_alike(first: Verdict, second: Verdict) -> Verdict {
  if first == :undecided or second == :undecided { return :undecided }
  if first == second { :truthful } else { :lying }
}
