// The cascade that's playing on the board.
import ../rules/cascades { Change }

// The time from one verdict to the next.
pub const step = 260ms

// This is how long the animation in square_view.css lasts.
const shout_time = 1.8s

pub var changes: List<Change> = []

pub action play(next: List<Change>) {
  restart if running

  @changes = next
  await sleep(step * next.size + shout_time)
  end()
}

pub fn end() { @changes = [] }
