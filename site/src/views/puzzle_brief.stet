// What the open puzzle asks for, and the way to the others.
import ../rules/puzzles { PuzzleIndex, puzzles }
import ../state/saved
import ../state/session
import ../state/shown

pub view PuzzleBrief(index: PuzzleIndex) {
  puzzle = puzzles[index]

  <section class="note brief" aria-label="Puzzle">
    <nav aria-label="All puzzles">
      for other in 0..puzzles.size {
        is_solved = saved.solved.has(other)

        <button
          class="plain"
          class.solved={is_solved}
          aria-label="Puzzle {other + 1}{if is_solved { ", solved" } else { "" }}"
          aria-pressed={other == index}
          on.click={if other != index { session.start_puzzle(other) }}
        >
          "{other + 1}"
        </button>
      }
    </nav>
    <h2>{puzzle.title}</h2>
    <p>"{puzzle.story} " <b>"Finish ahead of Gold."</b></p>
    <details key={index}>
      <summary>"Hint"</summary>
      <p>{puzzle.hint}</p>
    </details>
  </section>
}

// Where to go once a puzzle's last card is down.
pub view PuzzleExit(index: PuzzleIndex) {
  if shown.game.leader() != :blue {
    <button class="primary small" on.click={session.start_puzzle(index)}>"Try again"</button>
  } else if PuzzleIndex.of(index + 1) is some(next) {
    <button class="primary small" on.click={session.start_puzzle(next)}>"Next puzzle"</button>
  } else {
    <button class="primary small" on.click={session.switch_to(:duel)}>"Back to the duel"</button>
  }
}
