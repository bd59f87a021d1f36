import random
import ./cards { Card, Laid }
import ./squares { all_squares, square_named }
import ./statements { Statement, judge_by_cases }

fn saying(statement: Statement) -> Cell {
  :card(Laid { owner: :blue, card: Card { front: statement, back: statement } })
}

// The verdicts on the given squares, on a board that has nothing else.
fn verdicts_on(pieces: [(Str, Cell)]) -> List<Verdict> {
  var cells: Cells = [:empty; square_count]
  for (name, cell) in pieces { cells[square_named(name)] = cell }
  ruling = settle(cells, all_squares)
  pieces.map(((name, _)) => ruling.verdicts[square_named(name)])
}

test "truth spreads from a stone, even against the order of checking" {
  expect verdicts_on([
    ("A1", saying(:one(:right, :accuses))),
    ("B1", saying(:one(:right, :vouches))),
    ("C1", saying(:one(:right, :accuses))),
    ("D1", :stone(true)),
  ]) == [:truthful, :lying, :lying, :truthful]
}

test "two cards that only speak of each other stay undecided, even next to a stone" {
  expect verdicts_on([
    ("A1", :stone(true)),
    ("B1", saying(:one(:right, each(:vouches, :accuses)))),
    ("C1", saying(:one(:left, each(:vouches, :accuses)))),
  ]) == [:truthful, :undecided, :undecided]
}

test "a circle is decided once one of its cards has a reason from outside" {
  circle = [("B1", saying(:either(:beside, :vouches))), ("C1", saying(:one(:left, :vouches)))]
  expect verdicts_on(circle + [("A1", :stone(true))]) == [:truthful, :truthful, :truthful]
  expect verdicts_on(circle + [("A1", :stone(false))]) == [:undecided, :undecided, :lying]
}

test "the edge and an empty square are neither true nor false" {
  statement = Statement.one(each(:above, :below), each(:vouches, :accuses))
  expect verdicts_on([("A1", saying(statement))]) == [:undecided]
}

// A slow model of `settle`, which judges all the squares at once, as many times as could matter.
fn settle_in_waves(cells: Cells) -> List<Verdict> {
  var verdicts = List.filled(25, Verdict.undecided)
  for _ in 0..25 {
    verdicts = List.filled_by(25, at => match cells[at] {
      :empty => Verdict.undecided
      :stone(true) => :truthful
      :stone(false) => :lying
      :card(laid) => {
        statement = if laid.is_flipped { laid.card.back } else { laid.card.front }
        (first, second) = statement.sides()
        judge_by_cases(statement, look(verdicts, at, first), look(verdicts, at, second))
      }
    })
  }

  verdicts
}

fn look(verdicts: [Verdict], at: Int, side: Side) -> Verdict {
  x = at % 5 + Int(side == :right) - Int(side == :left)
  y = at / 5 + Int(side == :below) - Int(side == :above)
  if 0 <= x < 5 and 0 <= y < 5 { verdicts[y * 5 + x] } else { :undecided }
}

test "any order of checking agrees with the model" (cells: Cells, seed: u16) {
  var order = all_squares, rng = random.new(seed)
  rng.shuffle(edit order)
  expect settle(cells, order).verdicts == settle_in_waves(cells)
}
