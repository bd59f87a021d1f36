// Whether a statement holds in everyday logic, where each neighbor is plainly true or false.
fn holds(statement: Statement, first: Bool, second: Bool) -> Bool {
  match statement {
    :one(_, :vouches) => first
    :one(_, :accuses) => not first
    :both(_, :vouches) => first and second
    :both(_, :accuses) => not first and not second
    :either(_, :vouches) => first or second
    :either(_, :accuses) => not first or not second
    :agree(_) => first == second
    :disagree(_) => first != second
  }
}

fn possibilities(verdict: Verdict) -> List<Bool> {
  match verdict {
    :truthful => [true]
    :lying => [false]
    :undecided => [true, false]
  }
}

// A slow model of `judge`, which tries every way that the undecided neighbors could turn out.
pub fn judge_by_cases(statement: Statement, first: Verdict, second: Verdict) -> Verdict {
  outcomes =
    possibilities(first).flat_map(a => possibilities(second).map(b => holds(statement, a, b)))
  if not outcomes.has(false) { return :truthful }
  if outcomes.has(true) { :undecided } else { :lying }
}

test "a statement is decided just when no undecided neighbor could change it" (
  statement: Statement,
) {
  for first in Verdict.all {
    for second in Verdict.all {
      expect statement.judge(first, second) == judge_by_cases(statement, first, second)
    }
  }
}
