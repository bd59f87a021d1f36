// The game that's being played, and the position from it that's on the table. The game is saved
// after every move, and is the same in every tab, but each tab looks back by itself.
import storage
import ../rules/cards { Player }
import ../rules/cascades { Change }
import ../rules/game { Move }
import ../rules/opponent { Level }
import ../rules/progress { Mode, Progress, read_save }
import ../rules/puzzles { PuzzleIndex }
import ../rules/record { Record, Setup }
import ./coach
import ./scrolling
import ./selection
import ./sharing

// The page takes its time, so that each move can be followed, and a cascade can finish.
const pause = 750ms
pub const cascade_step = 260ms

// This is how long the animation in square_view.css lasts.
const shout_time = 1.8s

// Long enough to hear of all that other tabs have saved.
const time_to_catch_up = 250ms

live save = storage.slot(
  "cards-that-call-liar",
  Progress {},
  from_text: read_save,
  on.outside_change: { hear_of_another_tab() },
)

pub live mode = @save.value.mode
pub live solved = @save.value.solved
pub live lost = @save.value.lost
pub live record = @save.value.current()
pub live setup = @record.setup
pub live present = @record.game()
pub live events = @record.events()
live last_cascade = @events.last()?.changes else []
pub live is_duel_under_way = @save.value.duel.is_under_way()
live is_pages_turn = not @present.is_over() and not @setup.is_person(@present.player)

// The earlier position that the person is looking back at. The game has always passed it.
var revisited: Record? = none
pub live is_looking_back = @revisited is not none
pub live can_undo = not @is_looking_back and @record.taken_back() is not none

// What's on the table, whether that's the present or the past.
pub live shown = @revisited else @record
pub live game = @shown.game()
pub live is_persons_turn = not @game.is_over() and @setup.is_person(@game.player)

// The player that the page is speaking to. They can pick up their next card while it thinks.
pub live person = if @is_persons_turn { @game.player } else { Player.blue }

// The cascade that's playing on the board, and the game that it was worked out for.
pub var cascade: List<Change> = []
var followed = @record

// Shows the table as it stood after that many moves.
pub fn look_at(count: Size) {
  claim never uses Storage

  if count > @record.moves.size or count == @shown.moves.size { return }
  selection.clear()
  coach.drop_hint()
  end_cascade()
  @revisited = if count < @record.moves.size { @record.up_to(count) } else { none }
}

pub fn step_back() {
  if not @shown.moves.is_empty() { look_at(@shown.moves.size - 1) }
}

pub fn step_forward() {
  if @is_looking_back { look_at(@shown.moves.size + 1) }
}

pub fn return_to_the_game() { look_at(@record.moves.size) }

pub fn can_play(move: Move) -> Bool {
  not @is_looking_back and @is_persons_turn and @game.allows(move)
}

pub fn play(move: Move) {
  if not can_play(move) { return }
  selection.clear()
  sharing.close_notice()
  go_to(@record.after(move), closes_notice: true)
  scrolling.show_the_move(move.square())
}

pub fn undo() {
  if @is_looking_back { return }
  earlier = @record.taken_back() else return
  selection.clear()
  go_to(earlier)
}

pub fn play_from_here() {
  earlier = @revisited else return
  selection.clear()
  go_to(earlier)
}

pub fn start_duel(opener: Player, rival: Level?) {
  start(:duel(u32(Random.below(1 << 32)), opener, rival))
}

pub fn start_puzzle(index: PuzzleIndex) { start(:puzzle(index)) }

fn start(fresh: Setup) {
  selection.clear()
  change_save(it => it.open(Record { setup: fresh }))
}

// Makes a link's duel the present. Returns false if the person has to be asked first.
pub fn open_link(duel: Record) -> Bool {
  is_open = @save.change(it => it.open_unless_costly(duel))
  if is_open { show_afresh() } else { follow_the_game() }
  is_open
}

pub fn open_link_anyway(duel: Record) {
  @save.change(it => it.open(duel))
  show_afresh()
}

fn show_afresh() {
  selection.clear()
  coach.drop_hint()
  @revisited = none
  follow_the_game()

  // A link may be the last game with one more move, but nobody has just made that move.
  end_cascade()
}

pub fn switch_to(chosen: Mode) {
  selection.clear()
  change_save(it => it.mode = chosen)
}

pub fn close_notice() { change_save(it => it.lost.clear()) }

// This does nothing if another tab has changed the game first.
fn go_to(next: Record, closes_notice: Bool = false) {
  seen = @record
  change_save(it => {
    if it.current() != seen { return }
    it.open(next)
    if closes_notice { it.lost.clear() }
  })
}

fn change_save(make_change: pure fn(edit Progress)) {
  @save.change(make_change)
  follow_the_game()
}

fn hear_of_another_tab() {
  // A past position that the game still has is left just as it's being looked at.
  if not @record.has_passed(@shown) { selection.clear() }
  follow_the_game()
}

fn follow_the_game() {
  coach.follow_the_duel(@save.value.duel)
  if @record == @followed { return }
  coach.drop_hint()
  if not @record.has_passed(@shown) { @revisited = none }

  // A move plays its cascade whichever tab made it, since any of them may make the opponent's.
  if not @is_looking_back { play_cascade(@record.cascade_since(@followed)) }
  @followed = @record
}

action play_cascade(changes: List<Change>) {
  restart if running

  @cascade = changes
  await sleep(cascade_step * changes.size + shout_time)
  end_cascade()
}

pub fn end_cascade() { @cascade = [] }

task play_for_the_page {
  run while @is_pages_turn
  restart on @record

  await sleep(pause + cascade_step * @last_cascade.size)
  move = @record.page_move() else return

  // A tab hears no other while it thinks, which in the background can take seconds. If the game has
  // gone on meanwhile, the news restarts this task before it can save over that.
  await sleep(time_to_catch_up)
  if not @is_looking_back { selection.stop_checking() }
  go_to(@record.after(move))
}
