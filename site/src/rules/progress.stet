// All that's remembered between visits.
import json { Json }
import ./opponent { Level }
import ./record { Record }

pub table Mode | title: Str {
  duel         | "Duel"
  puzzles      | "Puzzles"
}

Mode is Json

// Everyone's first game is the same deal, which opens with a hand of simple cards.
const first_duel = Record { setup: :duel(5, :blue, Level.skeptic) }

pub data Progress {
  mode: Mode = :duel,
  duel: Record = first_duel,
  puzzle: Record = Record { setup: :puzzle(0) },
  solved: List<Int> = [],
}

Progress is Json

// Each of these reads one part of a save, and skips the others.
data ModePart is Json { mode: Mode }
data DuelPart is Json { duel: Record }
data PuzzlePart is Json { puzzle: Record }
data SolvedPart is Json { solved: List<Int> }

// A game may stop replaying once the page has changed. It then starts afresh, and the rest is kept.
// Returns none if there's nothing to keep.
pub fn read_save(text: Str) -> Progress? {
  if json.try_decode<Progress>(text) is some(whole) { return whole }
  fresh = Progress {}
  kept = Progress {
    mode: json.try_decode<ModePart>(text)?.mode else fresh.mode,
    duel: json.try_decode<DuelPart>(text)?.duel else fresh.duel,
    puzzle: json.try_decode<PuzzlePart>(text)?.puzzle else fresh.puzzle,
    solved: json.try_decode<SolvedPart>(text)?.solved else fresh.solved,
  }

  if kept == fresh { none } else { kept }
}

pub fn Progress.current(self) -> Record {
  if @mode == :duel { @duel } else { @puzzle }
}

// Puts a game on the table, in place of the last one of its kind.
pub fn Progress.open(edit self, record: Record) {
  claim @current() == record

  // Trying a puzzle never costs anyone their duel, and a puzzle that's solved stays solved.
  claim if record.setup is :puzzle(_) { @duel == old @duel } else { @puzzle == old @puzzle }
  claim every index in old @solved { @solved.has(index) }

  // A puzzle is solved by finishing it ahead, and in no other way.
  spec is_won =
    record.game().is_over() and record.game().board.score(:blue) > record.game().board.score(:gold)
  claim every index: Int {
    (old @solved).has(index)
      or @solved.has(index) == (record.setup is :puzzle(played) and played == index and is_won)
  }

  if record.setup is :puzzle(index) {
    @mode = :puzzles
    @puzzle = record
    game = record.game()
    if game.is_over() and game.leader() == :blue and not @solved.has(index) { @solved.push(index) }
  } else {
    @mode = :duel
    @duel = record
  }
}
