import ./state/selection
import ./views/board_view { BoardView }
import ./views/flip_offer { FlipOffer }
import ./views/headline { Headline }
import ./views/history { History }
import ./views/inspector { Inspector }
import ./views/seat_view { SeatView }
import ./views/weak_spots { WeakSpots }

view Page() {
  <div class="dark page" on.keydown.escape={selection.clear()}>
    <header class="masthead">
      <h1>"Cards That Call " <em>"Liar"</em></h1>
    </header>
    <main class="tabletop">
      <SeatView player={:gold}/>
      <SeatView player={:blue}/>
      <div class="middle">
        <Headline/>
        <BoardView/>
      </div>
      <div class="notes">
        if selection.inspected is some(square) {
          <Inspector square={square}/>
          <FlipOffer square={square}/>
        } else {
          <WeakSpots/>
          <History/>
        }
      </div>
    </main>
  </div>
}
