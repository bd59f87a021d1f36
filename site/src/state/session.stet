// What's done to the game, and what ends when the table changes.
import ../rules/cards { Player }
import ../rules/game { Move }
import ../rules/opponent { Level }
import ../rules/progress { Mode }
import ../rules/puzzles { PuzzleIndex }
import ../rules/record { Record, Setup }
import ./cascade
import ./coach
import ./saved
import ./scrolling
import ./selection
import ./sharing
import ./shown

// The page takes its time, so that each move can be followed, and a cascade can finish.
const pause = 750ms

// Long enough to hear of all that other tabs have saved.
const time_to_catch_up = 250ms

live last_cascade = saved.events.last()?.changes else []
live is_pages_turn = not saved.game.is_over() and not shown.setup.is_person(saved.game.player)
pub live can_undo = not shown.is_looking_back and saved.record.taken_back() is not none

// The game that the cascade was worked out for.
var followed = saved.record

// Shows the table as it stood after that many moves.
pub fn look_at(count: Size) {
  claim never uses Storage

  if count > saved.record.moves.size or count == shown.record.moves.size { return }
  selection.clear()
  coach.drop_hint()
  cascade.end()
  shown.revisit(count)
}

pub fn step_back() {
  if not shown.record.moves.is_empty() { look_at(shown.record.moves.size - 1) }
}

pub fn step_forward() {
  if shown.is_looking_back { look_at(shown.record.moves.size + 1) }
}

pub fn return_to_the_game() { look_at(saved.record.moves.size) }

pub fn play(move: Move) {
  if not shown.can_play(move) { return }
  selection.clear()
  sharing.close_notice()
  saved.add_persons_move(move)
  follow_the_game()
  scrolling.show_the_move(move.square())
}

pub fn undo() {
  if shown.is_looking_back { return }
  earlier = saved.record.taken_back() else return
  selection.clear()
  go_to(earlier)
}

pub fn play_from_here() {
  if not shown.is_looking_back { return }
  selection.clear()
  go_to(shown.record)
}

pub fn start_duel(opener: Player, rival: Level?) {
  start(:duel(u32(Random.below(1 << 32)), opener, rival))
}

pub fn start_puzzle(index: PuzzleIndex) { start(:puzzle(index)) }

fn start(fresh: Setup) {
  selection.clear()
  saved.open(Record { setup: fresh })
  follow_the_game()
}

// Makes a link's duel the present. Returns false if the person has to be asked first.
pub fn open_link(duel: Record) -> Bool {
  is_open = saved.open_link(duel)
  if is_open { show_afresh() } else { follow_the_game() }
  is_open
}

pub fn open_link_anyway(duel: Record) {
  saved.open(duel)
  show_afresh()
}

fn show_afresh() {
  selection.clear()
  coach.drop_hint()
  shown.stop_looking_back()
  follow_the_game()

  // A link may be the last game with one more move, but nobody has just made that move.
  cascade.end()
}

pub fn switch_to(chosen: Mode) {
  selection.clear()
  saved.switch_to(chosen)
  follow_the_game()
}

pub fn close_notice() {
  saved.close_notice()
  follow_the_game()
}

fn go_to(next: Record) {
  saved.go_to(next)
  follow_the_game()
}

pub data Session {}

pub Session is saved.Follower {
  fn hear_of_another_tab(self) {
    // A past position that the game still has is left just as it's being looked at.
    if not saved.record.has_passed(shown.record) { selection.clear() }
    follow_the_game()
  }
}

fn follow_the_game() {
  coach.follow_the_duel(saved.duel)
  if saved.record == @followed { return }
  coach.drop_hint()
  if not saved.record.has_passed(shown.record) { shown.stop_looking_back() }

  // A move plays its cascade whichever tab made it, since any of them may make the opponent's.
  if not shown.is_looking_back { cascade.play(saved.record.cascade_since(@followed)) }
  @followed = saved.record
}

task play_for_the_page {
  run while @is_pages_turn
  restart on saved.record

  await sleep(pause + cascade.step * @last_cascade.size)
  move = saved.record.page_move() else return

  // A tab hears no other while it thinks, which in the background can take seconds. If the game has
  // gone on meanwhile, the news restarts this task before it can save over that.
  await sleep(time_to_catch_up)
  if not shown.is_looking_back { selection.stop_checking() }
  go_to(saved.record.after(move))
}
