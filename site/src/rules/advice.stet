// What a turn is worth, and the one that the Inquisitor would play.
import ./game { Game, Move }
import ./lookahead { is_capped, is_sure_of, look_alike, piles_are_out_of_reach }
import ./opponent { choose, lead_after }
import ./squares { Square }

// A turn is a lay, with any flip before it. The card that's laid is in `slot`.
pub data Turn { flip: Square?, slot: Size, square: Square, worth: Int }

pub fn Turn.moves(self) -> List<Move> {
  lay = Move.lay(@slot, @square)
  if @flip is some(square) { [:flip(square), lay] } else { [lay] }
}

// The turn can be played, and leaves its player just that lead after the other's best answer.
pub spec fn is_legal_and_exact(game: Game, turn: Turn) -> Bool {
  lay = Move.lay(turn.slot, turn.square)
  match turn.flip {
    none => is_worth(game, lay, turn.worth)
    some(square) =>
      game.allows(:flip(square)) and is_worth(game.after(:flip(square)), lay, turn.worth)
  }
}

spec fn is_worth(game: Game, lay: Move, worth: Int) -> Bool {
  game.allows(lay)
    and is_sure_of(game, lay, game.player, worth, 2)
    and is_capped(game, lay, worth, 2)
}

// A turn that someone chose, with its worth.
pub fn weigh(game: Game, flip: Square?, slot: Size, square: Square) -> Turn {
  claim result.flip == flip and result.slot == slot and result.square == square
  claim is_legal_and_exact(game, result)

  ready = if flip is some(flipped) { game.after(:flip(flipped)) } else { copy game }
  Turn { flip, slot, square, worth: lead_after(ready, :lay(slot, square), 2) }
}

// No turn is worth more, except by a flip that's being kept because it would gain less than three.
pub spec fn is_hard_to_beat(game: Game, turn: Turn) -> Bool {
  forgone = if turn.flip is not none or game.is_last_call_for_flips() { 0 } else { 2 }
  every rival: Move {
    if game.allows(rival) {
      is_capped(game, rival, turn.worth + if rival is :flip(_) { forgone } else { 0 }, 2)
    }
  }
}

// A flip gains three over any card that could be laid without it, or one in the last turns.
pub spec fn wastes_no_flip(game: Game, turn: Turn) -> Bool {
  gain = if game.is_last_call_for_flips() { 1 } else { 3 }
  turn.flip is none or every rival: Move {
    if rival is :lay(_, _) and game.allows(rival) { is_capped(game, rival, turn.worth - gain, 2) }
  }
}

// `seed` is the sum of the squares of the moves so far, by which the Inquisitor breaks ties.
pub fn advise(game: Game, seed: Int) -> Turn {
  require not game.is_over(), not game.seat(game.player.other()).hand.is_empty()
  claim is_legal_and_exact(game, result)
  claim is_hard_to_beat(game, result) and wastes_no_flip(game, result)

  seen = game.without_piles()
  turn = inquisitors_turn(seen, seed)
  proof worths_agree(seen, game)
  if turn.flip is some(square) {
    proof worths_agree(seen.after(:flip(square)), game.after(:flip(square)))
  }

  turn
}

proof fn worths_agree(one: Game, other: Game) {
  require look_alike(one, other), not one.seat(one.player.other()).hand.is_empty()
  claim every move: Move { one.allows(move) == other.allows(move) }
  claim every move: Move {
    every lead: Int {
      if one.allows(move) {
        is_sure_of(one, move, one.player, lead, 2) == is_sure_of(other, move, one.player, lead, 2)
      }
    }
  } by {
    piles_are_out_of_reach(one, other, move, one.player, lead, 2)
  }
}

pub proof fn advice_ignores_the_piles(one: Game, other: Game, seed: Int) {
  require look_alike(one, other),
    not one.is_over(),
    not one.seat(one.player.other()).hand.is_empty()
  claim advise(one, seed) == advise(other, seed)
}

fn inquisitors_turn(game: Game, seed: Int) -> Turn {
  require not game.is_over()
  claim is_legal_and_exact(game, result)
  claim is_hard_to_beat(game, result) and wastes_no_flip(game, result)

  plan = choose(game, :inquisitor, seed)
  match plan.move {
    :lay(slot, square) => Turn { flip: none, slot, square, worth: plan.lead }
    :flip(flipped) => {
      next = game.after(plan.move)
      rest = choose(next, :inquisitor, seed + flipped)
      :lay(slot, square) = rest.move else panic("a turn has only one flip")

      // The flip was chosen for the best lay that could follow it, so this one is worth as much.
      prove any lay: Move {
        next.allows(lay) and is_sure_of(next, lay, game.player, plan.lead, 2)
      }

      prove rest.lead >= plan.lead
      Turn { flip: flipped, slot, square, worth: rest.lead }
    }
  }
}
