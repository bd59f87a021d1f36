import icons { Icon }
import ./state/selection
import ./state/session
import ./views/board_view { BoardView }
import ./views/flip_offer { FlipOffer }
import ./views/headline { Headline }
import ./views/history { History }
import ./views/inspector { Inspector }
import ./views/new_game { NewGame }
import ./views/seat_view { SeatView }
import ./views/weak_spots { WeakSpots }

view Page() {
  var is_dealing = false

  <div class="dark page" on.keydown.escape={selection.clear()}>
    <header class="masthead">
      <h1>"Cards That Call " <em>"Liar"</em></h1>
      <div class="commands">
        <button class="ghost" disabled={not session.can_undo} on.click={session.undo()}>
          <Icon name={icons.undo_2}/>
          <span>"Undo"</span>
        </button>
        <button class.primary={session.game.is_over()} on.click={@is_dealing = true}>
          "New game"
        </button>
      </div>
    </header>
    <main class="tabletop">
      <SeatView player={:gold}/>
      <SeatView player={:blue}/>
      <div class="middle">
        <Headline/>
        <BoardView/>
      </div>
      <div class="notes">
        if selection.inspected is some(square) {
          <Inspector square={square}/>
          <FlipOffer square={square}/>
        } else {
          <WeakSpots/>
          <History/>
        }
      </div>
    </main>
    if @is_dealing { <NewGame on.close={@is_dealing = false}/> }
  </div>
}
