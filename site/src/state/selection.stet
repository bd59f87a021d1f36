// What the person has picked up or is pointing at. None of it is saved.
import ../rules/cascades { changes }
import ../rules/game { Move }
import ../rules/reasons
import ../rules/recheck { Recheck }
import ../rules/squares { Square }
import ../rules/statements { Verdict }
import ./cascade
import ./shown

const recheck_step = 320ms

pub type Attention = idle | holding(slot: Size) | inspecting(Square) | peeking | rechecking(Recheck)

pub var attention = Attention.idle

pub live held_slot: Size? = if @attention is :holding(slot) { slot } else { none }
pub live inspected: Square? = if @attention is :inspecting(square) { square } else { none }
pub live is_peeking = @attention is :peeking

pub live chain = if @inspected is some(square) {
  reasons.chain(shown.game.board, square)
} else {
  []
}

// The move that the pointer or the keyboard is resting on.
var considered: Move? = none

pub live preview: Move? = if @considered is some(move) and shown.can_play(move) {
  move
} else {
  none
}

pub live foreseen = if @preview is some(move) {
  changes(shown.game.board, shown.game.board_after(move), move.square())
} else {
  []
}

pub fn consider(move: Move?) { @considered = move }

// The move that would lay the held card on a square, if that's allowed now.
pub fn lay_on(square: Square) -> Move? {
  move = Move.lay(try @held_slot, square)
  if shown.can_play(move) { move } else { none }
}

// The verdict that the held card would get on a square.
pub fn forecast(square: Square) -> Verdict? {
  shown.game.board_after(try lay_on(square)).verdict(square)
}

pub fn pick_up(slot: Size) {
  if not shown.is_looking_back { toggle(:holding(slot)) }
}

pub fn inspect(square: Square) { toggle(:inspecting(square)) }
pub fn peek() { toggle(:peeking) }

pub fn clear() { attend_to(:idle) }

fn toggle(wanted: Attention) {
  attend_to(if @attention == wanted { :idle } else { wanted })
}

fn attend_to(next: Attention) {
  // These draw the verdicts afresh, and a cascade would hold them back all over again.
  if @is_peeking or next is :rechecking(_) { cascade.end() }
  @attention = next
  @considered = none
}

// This stops by itself as soon as the person's attention goes elsewhere.
pub action check_again() {
  restart if running

  attend_to(:rechecking(Recheck(shown.game.board, Random.below(1 << 32))))
  loop {
    await sleep(recheck_step)
    :rechecking(recheck) = @attention else return
    if recheck.is_done() { return }
    @attention = :rechecking(Recheck { ..recheck, step: recheck.step + 1 })
  }
}

// A recheck is of one board, so it can't outlast the page's move.
pub fn stop_checking() {
  if @attention is :rechecking(_) { clear() }
}
