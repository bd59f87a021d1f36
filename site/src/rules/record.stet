// A game, kept as how it began and the moves since. That's all that has to be saved, and the rest
// is worked out again from it.
import json { Json }
import ./advice { Turn, advise, is_hard_to_beat, is_legal_and_exact, wastes_no_flip }
import ./cards { Player }
import ./cascades { Change, changes }
import ./deal { deal }
import ./game { Game, Move, hand_size }
import ./opponent { Level, choose }
import ./puzzles { PuzzleIndex, puzzles }
import ./squares { Square }
import ./statements { Verdict }

// The page plays Gold at the level of `rival`. If there's none, two people share the screen.
pub type Setup = duel(seed: u32, opener: Player, rival: Level?) | puzzle(index: PuzzleIndex)
Setup is Json

fn Setup.start(self) -> Game {
  match self {
    :duel(seed, opener, _) => deal(seed, opener)
    :puzzle(index) => puzzles[index].start()
  }
}

pub fn Setup.rival(self) -> Level? {
  match self {
    :duel(_, _, rival) => rival
    :puzzle(_) => none
  }
}

pub fn Setup.is_person(self, player: Player) -> Bool {
  player == :blue or self is :duel(_, _, none)
}

pub data Record { setup: Setup, moves: List<Move> = [] } where replay(setup, moves) is not none
Record is Json

// Returns none if a move is against the rules.
fn replay(setup: Setup, moves: [Move]) -> Game? {
  // A link relies on these, to have a byte for each move and room for them all.
  claim if result is not none and setup is :duel(_, _, _) { moves.size <= 26 }
  claim if result is not none {
    every move in moves {
      if move is :lay(slot, _) { slot < hand_size }
    }
  }

  var game = setup.start()
  for at, move in moves {
    invariant if setup is :duel(_, _, _) {
      at + game.empty_count() + game.seat(:blue).flips_left + game.seat(:gold).flips_left == 26
    }

    invariant every earlier in moves[..at] {
      if earlier is :lay(slot, _) { slot < hand_size }
    }

    if not game.allows(move) { return none }
    game = game.after(move)
  }

  game
}

// For moves that come from outside.
pub fn Record.if_legal(setup: Setup, moves: [Move]) -> Record? {
  if replay(setup, moves) is none { none } else { Record { setup, moves } }
}

pub fn Record.game(self) -> Game {
  replay(@setup, @moves) else panic("a Record's moves are legal")
}

pub fn Record.is_under_way(self) -> Bool { not @moves.is_empty() and not @game().is_over() }

pub fn Record.after(self, move: Move) -> Record { Record { setup: @setup, moves: @moves + [move] } }

// The game as it stood after its first `count` moves.
pub fn Record.up_to(self, count: Size) -> Record {
  require count <= @moves.size
  claim result.setup == @setup and result.moves == @moves[..count]

  Record { setup: @setup, moves: @moves[..count] }
}

// Whether this game once stood as `past` does, and has gone on since.
pub fn Record.has_passed(self, past: Record) -> Bool {
  claim result
    == (@setup == past.setup and any count in 0..@moves.size { @moves[..count] == past.moves })

  past.moves.size < @moves.size and @up_to(past.moves.size) == past
}

// Whatever has been played since, looking back gives just the game that was on the table then.
pub proof fn the_past_stays_as_it_was(earlier: Record, since: [Move], now: Record) {
  require now.setup == earlier.setup, now.moves == earlier.moves + since
  claim if now.up_to(earlier.moves.size) returns past { past == earlier }
}

// The move that the page makes now, if it's the page's turn.
pub fn Record.page_move(self) -> Move? {
  // It never moves for a person, and otherwise plays as the opponent that the game was dealt with.
  claim if @setup is :duel(_, _, some(chosen))
      and @game().player == :gold
      and not @game().is_over() {
    any seed: Int { result == choose(@game(), chosen, seed).move }
  } else {
    result is none
  }

  level = try @setup.rival()
  game = @game()
  if game.is_over() or @setup.is_person(game.player) { return none }
  choose(game, level, @seed()).move
}

// The same moves are always answered in the same way, so two tabs can't disagree.
fn Record.seed(self) -> Int { @moves.sum(move => move.square()) }

// The advised turn, or what's left of it after a flip. Only a duel that isn't over has one.
pub fn Record.advice(self) -> Turn? {
  claim (result is none) == (@setup is :puzzle(_) or @game().is_over())
  claim if result is some(turn) {
    is_legal_and_exact(@game(), turn)
      and is_hard_to_beat(@game(), turn)
      and wastes_no_flip(@game(), turn)
  }

  game = @game()
  if @setup is :puzzle(_) or game.is_over() { return none }
  advise(game, @seed())
}

// Moves are numbered from 1. `verdict` is what the card that was laid or flipped came out as.
pub data Event {
  key number: Size,
  player: Player,
  move: Move,
  verdict: Verdict,
  changes: List<Change>,
}

pub fn Record.events(self) -> List<Event> {
  var game = @setup.start(), events = List<Event>()
  for at, move in @moves {
    next = game.after(move)
    events.push(Event {
      number: at + 1,
      player: game.player,
      move,
      verdict: next.board.verdict(move.square()),
      changes: changes(game.board, next.board, move.square()),
    })

    game = next
  }

  events
}

// Takes back a person's last move, and all that the page has done since.
pub fn Record.taken_back(self) -> Record? {
  @up_to(try @events().find_last_where(event => @setup.is_person(event.player)))
}

// The cascade to play when this game takes the place of `shown` on the table.
pub fn Record.cascade_since(self, shown: Record) -> List<Change> {
  // There's one only if a move has just been made in that same game.
  spec is_next = @setup == shown.setup and any move: Move { @moves == shown.moves + [move] }
  claim is_next or result.is_empty()

  // It then has every card whose verdict that move changed, and is wrong about none.
  spec before = shown.game().board
  spec now = @game().board
  claim every change in result {
    change.from == before.verdict(change.square) and change.to == now.verdict(change.square)
  }

  claim every square: Square {
    if is_next and now.cells[square] is :card(_) and before.verdict(square) != now.verdict(square) {
      any change in result { change.square == square }
    }
  }

  last = @moves.last() else return []
  if @setup != shown.setup or @moves != shown.moves + [last] { return [] }
  changes(shown.game().board, @game().board, last.square())
}
