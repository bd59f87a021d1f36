import random { Rng }
import ../helpers { lost_game }
import ./cards { Player }
import ./game { Seat }
import ./opponent { Level }
import ./record { Record }
import ./squares { square_named }

fn advice_at(record: Record) -> Turn { record.advice() else panic("there's no advice") }

// A duel between friends, played at random until that many squares are empty.
pub fn random_duel(seed: Int, empty: Int) -> Record {
  var rng = random.new(seed)
  var record = Record { setup: :duel(u32(seed), Player.all[seed % 2], none) }
  while record.game().empty_count() > empty {
    game = record.game()
    moves = if rng.below(8) == 0 and not game.flips().is_empty() {
      game.flips()
    } else {
      game.lays()
    }

    record = record.after(moves[rng.below(moves.size)])
  }

  record
}

fn all_turns(game: Game) -> List<List<Move>> {
  var turns = List<List<Move>>()
  for lay in game.lays() {
    turns.push([lay])
    for flip in game.flips() { turns.push([flip, lay]) }
  }

  turns
}

fn after_all(game: Game, moves: [Move]) -> Game {
  var now = game
  for move in moves { now = now.after(move) }
  now
}

// A slow model, from the words of rule 13.
pub fn worth_by_model(game: Game, turn: [Move]) -> Int {
  next = after_all(game, turn)
  ends = if next.empty_count() == 0 {
    [next]
  } else {
    all_turns(next).map(answer => after_all(next, answer))
  }

  leads = ends.map(end => Int(end.board.score(game.player)) - end.board.score(game.player.other()))
  leads.min() else panic("no answer")
}

test "the advice in the lost game" {
  expect advice_at(lost_game.up_to(19)) is Turn { flip: some(flip), square, worth: -3, .. }
    and flip == square_named("E3")
    and square == square_named("A5")
  expect advice_at(lost_game.up_to(12)) is Turn { flip: none, square, worth: -2, .. }
    and square == square_named("A4")
}

test "a flip that gains only two is kept while there are three turns left" {
  record = lost_game.up_to(17)
  expect advice_at(record) is Turn { flip: none, square, worth: -5, .. }
    and square == square_named("C5")
  expect advice_at(record.after(:flip(square_named("B5")))).worth == -3
}

test "a puzzle and a finished duel have no advice" {
  expect Record { setup: :puzzle(4) }.advice() is none and lost_game.advice() is none
}

test "the advised turn is the model's best, unless its flip gains too little to be spent" {
  set_time_limit(120s)
  (seed, empty) = (each(0..4), each(1, 2, 4, 5))
  record = random_duel(seed, empty)
  (game, advice) = (record.game(), advice_at(record))
  expect advice.worth == worth_by_model(game, advice.moves())

  worths = all_turns(game).map(turn => (turn.size, worth_by_model(game, turn)))
  best = worths.map(((_, worth)) => worth).max() else panic("no turn")
  plain =
    worths.filter(((size, _)) => size == 1).map(((_, worth)) => worth).max() else panic("no lay")
  is_late = (empty + 1) / 2 <= game.seat(game.player).flips_left
  should_flip = best - plain >= if is_late { 1 } else { 3 }
  expect (advice.flip is not none, advice.worth)
    == (should_flip, if should_flip { best } else { plain })
}

test "the advised turn is the Inquisitor's own, whoever the opponent is, and holds after its flip" {
  set_time_limit(120s)
  seed = each(7, 8)
  var record = Record { setup: :duel(u32(seed), :gold, Level.inquisitor) }, rng = random.new(seed)
  var flips = 0
  while not record.game().is_over() {
    if record.game().player == :blue {
      lays = record.game().lays()
      record = record.after(lays[rng.below(lays.size)])
      continue
    }

    advice = advice_at(Record { setup: :duel(u32(seed), :gold, Level.gossip), moves: record.moves })
    for move in advice.moves() {
      expect record.page_move() == move
      record = record.after(move)
      if move is :flip(_) {
        flips += 1
        expect advice_at(record) == Turn { ..advice, flip: none }
      }
    }
  }

  expect flips > 0
}

fn reshuffled(seat: Seat, edit rng: Rng) -> Seat {
  var pile = seat.pile
  rng.shuffle(edit pile)
  Seat { ..seat, pile }
}

test "the advice is the same whatever is still to be drawn" {
  set_time_limit(120s)
  seed = each(0..4)
  game = random_duel(seed, 8 + seed * 4).game()
  var rng = random.new(seed)
  blue = reshuffled(game.seat(:blue), edit rng)
  gold = reshuffled(game.seat(:gold), edit rng)
  expect advise(Game(game.board, blue, gold, game.player), seed) == advise(game, seed)
}
