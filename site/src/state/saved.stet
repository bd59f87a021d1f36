// The real game, with all else that's saved. It's saved after every move, and is the same in every
// tab. The table may be showing an earlier position, which is in shown.stet.
import storage
import ../rules/game { Move }
import ../rules/progress { Mode, Progress, read_save }
import ../rules/record { Record }

// Whatever has to be told that another tab has saved something. It's told at once, even if that
// comes to light as this tab is about to save, so it misses no change that this tab then reverses.
pub port Follower {
  hear_of_another_tab()
}

live slot = storage.slot(
  "cards-that-call-liar",
  Progress {},
  from_text: read_save,
  on.outside_change: { Follower.hear_of_another_tab() },
)

pub live mode = @slot.value.mode
pub live solved = @slot.value.solved
pub live lost = @slot.value.lost
pub live duel = @slot.value.duel
pub live is_duel_under_way = @duel.is_under_way()

// The duel or the puzzle, whichever the mode is, with all of its moves.
pub live record = @slot.value.current()
pub live game = @record.game()
pub live events = @record.events()

pub fn switch_to(chosen: Mode) { @slot.change(it => it.mode = chosen) }
pub fn close_notice() { @slot.change(it => it.lost.clear()) }

// Replaces the duel or the puzzle, whatever moves it has.
pub fn open(next: Record) { @slot.change(it => it.open(next)) }

// Returns false if the duel is kept, because it has a move that the link doesn't.
pub fn open_link(linked: Record) -> Bool {
  @slot.change(it => it.open_if_no_move_is_dropped(linked))
}

// Goes on from the game as this tab has seen it, or goes back in it.
pub fn go_to(next: Record) { change_unless_behind(it => it.open(next)) }

// A person who plays on has finished with the notice about what was lost.
pub fn add_persons_move(move: Move) {
  next = @record.after(move)
  change_unless_behind(it => {
    it.open(next)
    it.lost.clear()
  })
}

// This does nothing if another tab has changed the game first.
fn change_unless_behind(make_change: pure fn(edit Progress)) {
  seen = @record
  @slot.change(it => if it.current() == seen { make_change(edit it) })
}
