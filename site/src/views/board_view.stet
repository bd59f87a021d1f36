import ../rules/board { Board }
import ../rules/squares { Square, all_squares, square_name }
import ./pieces { Face, Stone }

pub view BoardView(board: Board) {
  <div class="board" role="group" aria-label="Board">
    for square in all_squares { <SquareView board={board} square={square}/> }
  </div>
}

view SquareView(board: Board, square: Square) {
  <button class="plain square" id="square-{square}">
    <span class="name">{square_name(square)}</span>
    match board.cells[square] {
      :empty => <span class="vacancy"></span>
      :stone(is_true) => <Stone is_true={is_true}/>
      :card(laid) => <Face
        statement={laid.showing()}
        owner={laid.owner}
        verdict={board.verdict(square)}
      />
    }
  </button>
}
