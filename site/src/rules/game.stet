// Whose turn it is, and what they may do. A turn is one flip, if the player wants it, and then one
// card laid.
import json { Json }
import ./board { Board }
import ./cards { Card, Cell, Laid, Player }
import ./squares { Square, all_squares }

pub const flips_each = 2
pub const hand_size = 4

pub type Flips = Int where 0 <= it <= flips_each

pub data Seat { hand: List<Card> = [], pile: List<Card> = [], flips_left: Flips = flips_each }
  where hand.size <= hand_size

// A slot is a position in the hand.
pub type Move = lay(slot: Size, square: Square) | flip(square: Square)
Move is Json

pub fn Move.square(self) -> Square {
  match self {
    :lay(_, square) | :flip(square) => square
  }
}

pub type Game {
  pub readonly board: Board,
  pub readonly player: Player,
  // Whether the player has already flipped a card in this turn.
  pub readonly has_flipped: Bool = false,
  blue: Seat,
  gold: Seat,
}

pub fn Game.new(take board: Board, take blue: Seat, take gold: Seat, opener: Player) -> Game {
  Game { board, player: opener, blue, gold }
}

pub fn Game.seat(self, player: Player) -> read Seat {
  if player == :blue { @blue } else { @gold }
}

// All that the players can see of the game.
pub fn Game.without_piles(self) -> Game {
  claim result.board == @board and result.player == @player and result.has_flipped == @has_flipped
  claim every player: Player { result.seat(player) == Seat { ..@seat(player), pile: [] } }

  Game { ..copy self, blue: Seat { ..@blue, pile: [] }, gold: Seat { ..@gold, pile: [] } }
}

pub fn Game.empty_count(self) -> Size { @board.cells.count(cell => cell is :empty) }

pub fn Game.is_over(self) -> Bool { @seat(@player).hand.is_empty() or @empty_count() == 0 }

// Whether the player needs all of their remaining turns, if they're to use all of their flips.
pub fn Game.is_last_call_for_flips(self) -> Bool {
  seat = @seat(@player)
  is_alone = @seat(@player.other()).hand.is_empty()
  turns_left = if is_alone { seat.hand.size + seat.pile.size } else { @empty_count().ceil_div(2) }
  turns_left <= seat.flips_left
}

// Returns none while the scores are level.
pub fn Game.leader(self) -> Player? {
  claim every player: Player {
    (result == player) == (@board.score(player) > @board.score(player.other()))
  }

  lead = @board.lead(:blue)
  if lead == 0 { return none }
  if lead > 0 { Player.blue } else { Player.gold }
}

pub fn Game.allows(self, move: Move) -> Bool {
  spec can_move = @seat(@player).hand.size > 0 and @board.cells.has(:empty)

  // Any card in the hand may go on any empty square.
  claim if move is :lay(slot, square) {
    result == (slot < @seat(@player).hand.size and @board.cells[square] is :empty)
  }

  // Anyone's card may be flipped, but there's one flip to a turn, and one to a card.
  claim if move is :flip(square) {
    result
      == (can_move
        and @seat(@player).flips_left > 0
        and not @has_flipped
        and @board.cells[square] is :card(laid)
        and not laid.is_flipped)
  }

  if @is_over() { return false }
  seat = @seat(@player)
  match move {
    :lay(slot, square) => slot < seat.hand.size and @board.is_empty_at(square)
    :flip(square) => seat.flips_left > 0 and not @has_flipped and @board.is_flippable(square)
  }
}

pub fn Game.lays(self) -> List<Move> {
  claim every move: Move { result.has(move) == (move is :lay(_, _) and @allows(move)) }

  var moves = List<Move>()
  for slot in 0..@seat(@player).hand.size {
    invariant every move: Move { moves.has(move) == (move is :lay(used, _) and used < slot) }

    moves.append(all_squares.map(square => Move.lay(slot, square)))
  }

  moves.filter(move => @allows(move))
}

pub fn Game.flips(self) -> List<Move> {
  claim every move: Move { result.has(move) == (move is :flip(_) and @allows(move)) }

  all_squares.map(square => Move.flip(square)).filter(move => @allows(move))
}

pub fn Game.moves(self) -> List<Move> {
  claim every move: Move { result.has(move) == @allows(move) }

  @flips() + @lays()
}

pub fn Game.board_after(self, move: Move) -> Board {
  require @allows(move)

  match move {
    :lay(slot, square) =>
      @board.with_card(square, Laid { owner: @player, card: @seat(@player).hand[slot] })
    :flip(square) => @board.with_flip(square)
  }
}

pub fn Game.after(self, move: Move) -> Game {
  require @allows(move)
  claim never panics
  claim result.board == @board_after(move)

  // A flip keeps the turn. Laying a card ends it, and the other player is next if they have a card.
  claim result.has_flipped == (move is :flip(_))
  claim (result.player != @player) == (move is :lay(_, _) and @seat(@player.other()).hand.size > 0)

  // Only the move's own square changes. The chosen card is laid face up, or the one there is
  // turned.
  claim every square: Square {
    square == move.square() or result.board.cells[square] == @board.cells[square]
  }

  claim match move {
    :lay(slot, square) => result.board.cells[square]
      == Cell.card(Laid { owner: @player, card: @seat(@player).hand[slot], is_flipped: false })
    :flip(square) => @board.cells[square] is :card(laid)
      and result.board.cells[square] == Cell.card(Laid { ..laid, is_flipped: true })
  }

  claim result.empty_count() == @empty_count() - Int(move is :lay(_, _))

  // Each flip is paid for by whoever makes it, and nobody ever gets one back.
  claim result.seat(@player).flips_left == @seat(@player).flips_left - Int(move is :flip(_))
  claim result.seat(@player.other()) == @seat(@player.other())

  // The card that's laid leaves the hand, and the top of the pile takes its place.
  spec before = @seat(@player)
  spec now = result.seat(@player)
  claim match (move, before.pile.last()) {
    (:flip(_), _) => now.hand == before.hand and now.pile == before.pile
    (:lay(slot, _), some(drawn)) =>
      now.hand == before.hand.with_item_at(slot, drawn) and now.pile + [drawn] == before.pile
    (:lay(slot, _), none) => now.hand == before.hand.without(slot) and now.pile.is_empty()
  }

  // No move changes a stone, takes a card away or gives it to the other player.
  claim every square: Square {
    match @board.cells[square] {
      :empty => square == move.square() or result.board.is_empty_at(square)
      :stone(_) => result.board.cells[square] == @board.cells[square]
      :card(laid) => result.board.is_owned_by(square, laid.owner)
    }
  }

  var next = Game { ..copy self, board: @board_after(move), has_flipped: move is :flip(_) }
  edit seat = if @player == :blue { next.blue } else { next.gold }
  match move {
    :flip(_) => seat.flips_left -= 1
    :lay(slot, _) => seat.replace_card(slot)
  }

  // Someone who has no cards gets no turns, which is how a puzzle is played alone.
  if move is :lay(_, _) and not @seat(@player.other()).hand.is_empty() {
    next.player = @player.other()
  }

  next
}

fn Seat.replace_card(edit self, slot: Size) {
  proved require slot < @hand.size

  if @pile.pop() is some(drawn) { @hand[slot] = drawn } else { _ = @hand.remove(slot) }
}
