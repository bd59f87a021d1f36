import ../rules/squares { Side, Square, all_squares, neighbor }
import ../state/selection
import ../state/shown
import ./square_view { SquareView }
import ./trail { Trail }

table side_for(key: Str) -> Side? {
  "ArrowUp"    => :above
  "ArrowRight" => :right
  "ArrowDown"  => :below
  "ArrowLeft"  => :left
  else         => none
}

pub view BoardView() {
  // The Tab key stops at just this square, and the arrow keys go on from it.
  var cursor: Square = 0

  fn move_cursor(event: KeyEvent) {
    side = side_for(event.key) else return
    event.prevent_default()
    if neighbor(@cursor, side) is some(next) { Window.focus("square-{next}") }
  }

  <div
    id="board"
    class="board"
    role="group"
    aria-label="Board"
    key={shown.setup}
    on.keydown={move_cursor(event)}
  >
    if selection.inspected is some(inspected) {
      <Trail chain={selection.chain} verdict={shown.game.board.verdict(inspected)}/>
    }
    for square in all_squares {
      <SquareView square={square} is_cursor={square == @cursor} on.reach={@cursor = square}/>
    }
  </div>
}
