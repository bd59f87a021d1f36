// A short way to write cards and boards in the source, for puzzles and tests.
//
// A statement is two characters. `+` vouches and `-` accuses, and then `^ > v <` is a side, `H` is
// both cards beside it, `V` is both above and below it, and `h` or `i` is either one of those. `=H`
// says that a pair agrees, and `!H` that it disagrees. A card is `front/back`, or just its front if
// both sides are the same. On a board, a card begins with `b` or `g` for its owner, `T` and `F` are
// stones, and `.` is an empty square.
import ./board { Board }
import ./cards { Card, Cell, Laid }
import ./squares { square_count }
import ./statements { Pair, Stance, Statement }
import ./truth { Cells }

pub fn sketch_board(sketch: Str) -> Board {
  words = sketch.words().list()
  if words.size != square_count { panic("a sketch needs a word for each square") }
  var cells: Cells = [:empty; square_count]
  for square, word in words { cells[square] = sketch_cell(word) }
  Board(cells)
}

pub fn sketch_cards(sketch: Str) -> List<Card> {
  sketch.words().list().map(word => sketch_card(word))
}

fn sketch_cell(word: Str) -> Cell {
  match word[0] {
    '.' => :empty
    'T' => :stone(true)
    'F' => :stone(false)
    'b' => :card(Laid { owner: :blue, card: sketch_card(word[1..]) })
    'g' => :card(Laid { owner: :gold, card: sketch_card(word[1..]) })
    else => panic("that isn't a square's sketch")
  }
}

fn sketch_card(word: Str) -> Card {
  (front, back) = word.cut('/')
  Card { front: sketch_statement(front), back: sketch_statement(back else front) }
}

pub fn sketch_statement(word: Str) -> Statement {
  stance: Stance = if word[0] == '+' { :vouches } else { :accuses }
  pair: Pair = if word[1] is 'H' | 'h' { :beside } else { :above_and_below }
  match word.bytes {
    ['+' | '-', '^'] => :one(:above, stance)
    ['+' | '-', '>'] => :one(:right, stance)
    ['+' | '-', 'v'] => :one(:below, stance)
    ['+' | '-', '<'] => :one(:left, stance)
    ['+' | '-', 'H' | 'V'] => :both(pair, stance)
    ['+' | '-', 'h' | 'i'] => :either(pair, stance)
    ['=', 'H' | 'V'] => :agree(pair)
    ['!', 'H' | 'V'] => :disagree(pair)
    else => panic("that isn't a statement's sketch")
  }
}
