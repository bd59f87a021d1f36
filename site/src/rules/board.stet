// A board, which always comes with its verdicts.
import ./cards { Cell, Laid, Player }
import ./squares { Square, all_squares, square_count }
import ./statements { Verdict }
import ./theorems { verdicts_survive }
import ./truth { Cells, Ruling, is_sound, settle }

pub type Board { pub readonly cells: Cells, pub readonly ruling: Ruling }
  // Nothing that's given a Board can see a verdict that's stale, or one that isn't grounded.
  claim is_sound(@cells, @ruling)

pub fn Board.new(take cells: Cells) -> Board {
  claim result.cells == cells

  ruling = settle(cells, all_squares)
  Board { cells, ruling }
}

pub fn Board.verdict(self, square: Square) -> Verdict { @ruling.verdicts[square] }
pub fn Board.is_empty_at(self, square: Square) -> Bool { @cells[square] is :empty }

pub fn Board.card_at(self, square: Square) -> Laid? {
  if @cells[square] is :card(laid) { laid } else { none }
}

pub fn Board.is_owned_by(self, square: Square, player: Player) -> Bool {
  @cells[square] is :card(laid) and laid.owner == player
}

pub fn Board.count(self, player: Player, verdict: Verdict) -> Size {
  all_squares.count(square => @verdict(square) == verdict and @is_owned_by(square, player))
}

// A player has a point for each of their cards that's true.
pub fn Board.score(self, player: Player) -> Size {
  claim result == all_squares.count(square => {
    @cells[square] is :card(laid) and laid.owner == player and @ruling.verdicts[square] == :truthful
  })

  @count(player, :truthful)
}

// The opponent's search and its spec both judge a board by this, so it has a spec of its own.
pub fn Board.lead(self, player: Player) -> Int {
  claim result == all_squares.sum(square => worth(@cells[square], @ruling.verdicts[square], player))
  claim -square_count <= result <= square_count

  Int(@score(player)) - @score(player.other())
}

// A true card counts for its owner and against the other player. Nothing else counts at all.
spec fn worth(cell: Cell, verdict: Verdict, player: Player) -> Int {
  match (cell, verdict) {
    (:card(laid), :truthful) => if laid.owner == player { 1 } else { -1 }
    else => 0
  }
}

spec fn has_true_card(board: Board, square: Square, owner: Player) -> Bool {
  board.cells[square] is :card(laid)
    and laid.owner == owner
    and board.ruling.verdicts[square] == :truthful
}

// No number of lies, circles or cards that are still waiting makes a board look better or worse.
pub proof fn only_true_cards_count(one: Board, other: Board, player: Player) {
  require every square: Square {
    every owner: Player {
      has_true_card(one, square, owner) == has_true_card(other, square, owner)
    }
  }

  claim one.lead(player) == other.lead(player)

  prove every square: Square {
    worth(one.cells[square], one.ruling.verdicts[square], player)
      == worth(other.cells[square], other.ruling.verdicts[square], player)
  }
}

pub fn Board.with_card(self, square: Square, laid: Laid) -> Board {
  require @is_empty_at(square)
  claim result.cells == @cells.with_item_at(square, Cell.card(laid))

  // Laying a card can decide others, but only a flip can overturn a verdict.
  claim every other: Square {
    @verdict(other) == :undecided or result.verdict(other) == @verdict(other)
  }

  var cells = @cells
  cells[square] = :card(laid)
  board = Board(cells)
  proof verdicts_survive(@cells, @ruling, board.cells, board.ruling)
  board
}

// A card can be turned over only once, so nobody can just turn it back.
pub fn Board.is_flippable(self, square: Square) -> Bool {
  @cells[square] is :card(laid) and not laid.is_flipped
}

pub fn Board.with_flip(self, square: Square) -> Board {
  require @is_flippable(square)
  claim @cells[square] is :card(laid)
    and result.cells == @cells.with_item_at(square, Cell.card(Laid { ..laid, is_flipped: true }))

  var cells = @cells
  if edit cells[square] is :card(laid) { laid.is_flipped = true }
  Board(cells)
}
