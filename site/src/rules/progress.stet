// All that's remembered between visits.
import json { Json }
import ./opponent { Level }
import ./record { Record }

pub table Mode | title: Str {
  duel         | "Duel"
  puzzles      | "Puzzles"
}

Mode is Json

// Everyone's first game is the same deal, which opens with a hand of simple cards.
const first_duel = Record { setup: :duel(5, :blue, Level.skeptic) }

// What a person would miss, if it were lost from a save.
pub table Part | title: Text {
  duel         | "duel"
  puzzle       | "puzzle"
  solved       | "list of solved puzzles"
}

Part is Json

pub data Progress {
  mode: Mode = :duel,
  duel: Record = first_duel,
  puzzle: Record = Record { setup: :puzzle(0) },
  solved: List<Int> = [],
  // The parts that the notice names. They're saved, since the next save replaces the damaged text.
  lost: List<Part> = [],
}

Progress is Json

// Each of these reads one part of a save, if it's there, and skips the others.
data ModePart is Json { mode: Mode }
data DuelPart { duel: Record? }
data PuzzlePart { puzzle: Record? }
data SolvedPart { solved: List<Int>? }
data LostPart is Json { lost: List<Part> }

// A part that's missing was never saved, but one that's null is damaged. Without this option both
// would read as none, and the notice wouldn't name the null one.
DuelPart is Json { null_is_none = false }
PuzzlePart is Json { null_is_none = false }
SolvedPart is Json { null_is_none = false }

// A game may stop replaying once the page has changed. It then starts afresh, and the rest is kept.
pub fn read_save(text: Str) -> Progress? {
  // Each is none if its part is damaged, as they all are in a text that isn't a JSON object.
  duel_part = json.try_decode<DuelPart>(text)
  puzzle_part = json.try_decode<PuzzlePart>(text)
  solved_part = json.try_decode<SolvedPart>(text)

  // `stet check` requires a saved type to be read whole. The parts stand in when that fails.
  fresh = Progress {}
  kept = json.try_decode<Progress>(text) else Progress {
    mode: json.try_decode<ModePart>(text)?.mode else fresh.mode,
    duel: duel_part?.duel else fresh.duel,
    puzzle: puzzle_part?.puzzle else fresh.puzzle,
    solved: solved_part?.solved else fresh.solved,
    lost: json.try_decode<LostPart>(text)?.lost else fresh.lost,
  }

  lost = Part.all.filter(
    part => kept.lost.has(part) or match part {
      :duel => duel_part is none
      :puzzle => puzzle_part is none
      :solved => solved_part is none
    }
  )

  Progress { ..kept, lost }
}

pub fn Progress.current(self) -> Record {
  if @mode == :duel { @duel } else { @puzzle }
}

// Puts a game on the table, in place of the last one of its kind.
pub fn Progress.open(edit self, record: Record) {
  claim @current() == record

  // Trying a puzzle never costs anyone their duel, and a puzzle that's solved stays solved.
  claim if record.setup is :puzzle(_) { @duel == old @duel } else { @puzzle == old @puzzle }
  claim every index in old @solved { @solved.has(index) }

  // A puzzle is solved by finishing it ahead, and in no other way.
  spec is_won =
    record.game().is_over() and record.game().board.score(:blue) > record.game().board.score(:gold)
  claim every index: Int {
    (old @solved).has(index)
      or @solved.has(index) == (record.setup is :puzzle(played) and played == index and is_won)
  }

  if record.setup is :puzzle(index) {
    @mode = :puzzles
    @puzzle = record
    game = record.game()
    if game.is_over() and game.leader() == :blue and not @solved.has(index) { @solved.push(index) }
  } else {
    @mode = :duel
    @duel = record
  }
}

// Opens a link's duel, unless that would drop a move of the saved one. Then it returns false.
pub fn Progress.open_if_no_move_is_dropped(edit self, linked: Record) -> Bool {
  require linked.setup is :duel(_, _, _)

  spec own = old @duel
  claim result
    == (own.moves.is_empty()
      or (linked.setup == own.setup and own.moves.is_prefix_of(linked.moves)))
  claim if result { @mode == :duel and @duel == linked } else { self == old self }

  // Whatever the link, each move of the saved duel is still there, and the puzzles aren't touched.
  claim every at, move in own.moves { @duel.setup == own.setup and @duel.moves.get(at) == move }
  claim @puzzle == old @puzzle and @solved == old @solved

  if not @duel.moves.is_empty() and linked != @duel and not linked.has_passed(@duel) {
    return false
  }

  @open(linked)
  true
}
