// What a person does to the saved game.
import ../rules/cards { Player }
import ../rules/game { Move }
import ../rules/opponent { Level }
import ../rules/progress { Mode }
import ../rules/puzzles { PuzzleIndex }
import ../rules/record { Record, Setup }
import ../rules/squares { Square }
import ./endings
import ./saved
import ./scrolling
import ./selection
import ./sharing
import ./shown

pub live can_undo = not shown.is_looking_back and saved.record.taken_back() is not none

pub fn press(square: Square) {
  if not shown.game.board.is_empty_at(square) {
    selection.inspect(square)
  } else if selection.lay_on(square) is some(move) {
    play(move)
  } else if selection.held_slot is none {
    selection.clear()
  }
}

pub fn play(move: Move) {
  if not shown.can_play(move) { return }
  sharing.close_notice()
  saved.add_persons_move(move)
  endings.after(:person)
  scrolling.show_the_move(move.square())
}

pub fn undo() {
  if shown.is_looking_back { return }
  earlier = saved.record.taken_back() else return
  saved.go_to(earlier)
  endings.after(:person)
}

pub fn play_from_here() {
  if not shown.is_looking_back { return }
  saved.go_to(shown.record)
  endings.after(:person)
}

pub fn start_duel(opener: Player, rival: Level?) {
  start(:duel(u32(Random.below(1 << 32)), opener, rival))
}

pub fn start_puzzle(index: PuzzleIndex) { start(:puzzle(index)) }

fn start(setup: Setup) {
  saved.open(Record { setup })
  endings.after(:person)
}

pub fn switch_to(mode: Mode) {
  saved.switch_to(mode)
  endings.after(:person)
}
