import ../rules/squares { all_squares }
import ../state/selection
import ../state/session
import ./square_view { SquareView }
import ./trail { Trail }

pub view BoardView() {
  <div class="board" role="group" aria-label="Board" key={session.setup}>
    if selection.inspected is some(inspected) {
      <Trail links={selection.links} verdict={session.game.board.verdict(inspected)}/>
    }
    for square in all_squares { <SquareView square={square}/> }
  </div>
}
