// Setting up a game.
import random { Rng }
import ./board { Board }
import ./cards { Card, Player }
import ./fair_play { has_enough_cards }
import ./game { Game, Seat, hand_size }
import ./sketch { sketch_cards }
import ./squares { Side, Square, all_squares, neighbor, square_count }
import ./truth { Cells }

const stones = [true, false, true]

// Most cards say the opposite on the back, so a flip sends a cascade down a chain. The last card of
// each row looks elsewhere instead, which can cut a chain from its stone or close a circle.
const deck: List<Card> = sketch_cards("""
  +^/-^  +>/->  +v/-v  +</+>
  ->/+>  -v/+v  -</+<  -^/-v
  +H/-h  +V/-i  +h/-H  -i/+V  !H/=H  +i/-<
  """)

// Both players get the same deck, each in an order of its own. A saved game has only its seed and
// its moves, so any change to the deal spoils the games that people have under way.
pub fn deal(seed: Int, opener: Player) -> Game {
  claim result.player == opener and not result.has_flipped
  claim result.empty_count() == 22 and result.board.cells.count(cell => cell is :stone(_)) == 3
  claim every player: Player {
    seat = result.seat(player)
    seat.flips_left == 2 and seat.hand.size == 4 and is_permutation(seat.hand + seat.pile, deck)
  }

  claim has_enough_cards(result)

  var rng = random.new(seed)
  board = scatter_stones(edit rng)
  blue = shuffled_seat(edit rng)
  gold = shuffled_seat(edit rng)
  Game(board, blue, gold, opener)
}

fn shuffled_seat(edit rng: Rng) -> Seat {
  var cards = deck
  rng.shuffle(edit cards)
  Seat { hand: cards[..hand_size], pile: cards[hand_size..] }
}

// No stone is in a corner or next to another, so that each has room for cards.
fn scatter_stones(edit rng: Rng) -> Board {
  claim result.cells.count(cell => cell is :empty) == 22
  claim result.cells.count(cell => cell is :stone(_)) == 3

  var cells: Cells = [:empty; square_count]
  for is_true in stones {
    spots = all_squares.filter(square => has_room(cells, square))
    cells[spots[rng.below(spots.size)]] = :stone(is_true)
  }

  Board(cells)
}

fn has_room(cells: Cells, square: Square) -> Bool {
  neighbors = Side.all.filter_map(side => neighbor(square, side))
  cells[square] is :empty and neighbors.size > 2 and neighbors.all(other => cells[other] is :empty)
}
