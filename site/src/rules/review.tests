import ../helpers { friends_game, lost_game, moves_named }
import ./advice { random_duel, worth_by_model }
import ./squares { square_named }

fn marks_in(duel: Record) -> List<Finding> {
  marks_among(turns_to_review(duel).map(number => review_turn(duel, number)))
}

fn costs(marks: [Finding]) -> List<(Size, Int)> { marks.map(mark => (mark.number, mark.cost())) }

const blues_costs: List<(Size, Int)> = [
  (7, 1), (9, 1), (11, 1), (13, 1), (15, 1), (18, 1), (20, 2), (22, 2),
]

test "the lost game's costs, of which the earlier of the two largest is the costliest" {
  set_time_limit(120s)
  marks = marks_in(lost_game)
  expect costs(marks) == blues_costs
  expect costliest(marks)?.number == 20 and costliest(marks.reversed())?.number == 20
  expect costliest([]) is none
}

test "between friends, both players' turns are reviewed" {
  set_time_limit(120s)
  duel = Record { ..friends_game, moves: friends_game.moves[..22] + moves_named("1E5") }
  expect turns_to_review(duel).size == 22
  expect costs(marks_in(duel)) == blues_costs + [(23, 1)]
  expect review_turn(duel, 23)
    is Finding { played: Turn { worth: 3, .. }, advised: Turn { worth: 4, flip: some(_), .. }, .. }
}

test "a turn that beats the advice, by a flip that would have been kept, costs nothing" {
  flipped = lost_game.up_to(17).after(:flip(square_named("B5")))
  rest = flipped.advice() else panic("no advice")
  finding = review_turn(flipped.after(rest.moves()[0]), 19)
  expect (finding.start, finding.played.worth, finding.advised.worth) == (17, -3, -5)
  expect finding.cost() == 0
}

test "a game that's played wholly as advised has no marks" {
  set_time_limit(120s)
  var duel = Record { setup: :duel(3, :gold, none) }
  while duel.advice() is some(turn) { duel = duel.after(turn.moves()[0]) }
  expect duel.moves.size > 22 and marks_in(duel) == []
}

test "each turn's own worth is the model's, flip and all" {
  set_time_limit(120s)
  duel = random_duel(each(0..3), 0)
  var reviewed = List<Move>()
  for number in turns_to_review(duel) {
    finding = review_turn(duel, number)
    turn = duel.moves[finding.start..number]
    expect finding.played.worth == worth_by_model(duel.up_to(finding.start).game(), turn)
    reviewed.extend(turn)
  }

  expect reviewed == duel.moves and duel.moves.size > 22
}
