import ../rules/squares { all_squares }
import ./square_view { SquareView }

pub view BoardView() {
  <div class="board" role="group" aria-label="Board">
    for square in all_squares { <SquareView square={square}/> }
  </div>
}
