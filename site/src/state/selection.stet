// What the person has picked up or is pointing at. None of it is saved.
import ../rules/cascades { changes }
import ../rules/game { Move }
import ../rules/reasons { chain }
import ../rules/squares { Square }
import ./session

pub var held_slot: Size? = none

// The square whose reasons are showing.
pub var inspected: Square? = none
pub live links = if @inspected is some(square) { chain(session.game.board, square) } else { [] }

// The move that the pointer or the keyboard is resting on.
var considered: Move? = none

pub live preview: Move? = if @considered is some(move) and session.can_play(move) {
  move
} else {
  none
}

pub live foreseen = if @preview is some(move) {
  changes(session.game.board, session.game.board_after(move), move.square())
} else {
  []
}

pub fn consider(move: Move?) { @considered = move }

// Picking up the card that's already held puts it back.
pub fn pick_up(slot: Size) {
  was_held = @held_slot == slot
  clear()
  if not was_held { @held_slot = slot }
}

// The move that would lay the held card on a square, if that's allowed now.
pub fn lay_on(square: Square) -> Move? {
  move = Move.lay(try @held_slot, square)
  if session.can_play(move) { move } else { none }
}

pub fn press(square: Square) {
  if not session.game.board.is_empty_at(square) {
    inspect(square)
  } else if lay_on(square) is some(move) {
    session.play(move)
  } else {
    @inspected = none
  }
}

pub fn inspect(square: Square) {
  was_inspected = @inspected == square
  clear()
  if not was_inspected { @inspected = square }
}

pub fn clear() {
  @held_slot = none
  @inspected = none
  @considered = none
}
