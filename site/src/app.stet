import widgets/tabs
import ./state/endings { Endings }
import ./state/keys
import ./state/pages_turn
import ./state/saved { Follower }
import ./state/scrolling { PageRuler, Ruler }
import ./state/selection
import ./state/shown
import ./views/board_tools { BoardTools }
import ./views/board_view { BoardView }
import ./views/coach_view { CoachView }
import ./views/flip_offer { FlipOffer }
import ./views/guide { Welcome }
import ./views/headline { Headline }
import ./views/history { History }
import ./views/inspector { Inspector }
import ./views/link_question { LinkQuestion }
import ./views/masthead { Masthead }
import ./views/notice { Notices }
import ./views/puzzle_brief { PuzzleBrief }
import ./views/seat_view { SeatView }
import ./views/steps { Steps }
import ./views/weak_spots { WeakSpots }

with Ruler = PageRuler {}, Follower = Endings {}

view Page() {
  <div class="dark page" on.keydown={keys.press(event)}>
    <Masthead/>
    <Notices/>
    <LinkQuestion/>
    <main>
      <tabs.Panel id="modes" class="tabletop">
        <SeatView player={:gold}/>
        <SeatView player={:blue}/>
        <div id="middle" class="middle">
          <Headline/>
          <BoardView/>
          <Steps/>
        </div>
        <Notes/>
      </tabs.Panel>
    </main>
  </div>
}

view Notes() {
  <div class="notes" class.past={shown.is_looking_back}>
    if shown.setup is :duel(_, _, _) { <CoachView/> }
    if selection.inspected is some(square) {
      <Inspector square={square}/>
      <FlipOffer square={square}/>
    } else if saved.mode == :duel and saved.record.moves.is_empty() {
      <Welcome/>
    } else {
      if shown.setup is :puzzle(index) { <PuzzleBrief index={index}/> }
      <BoardTools/>
      if saved.mode == :duel { <WeakSpots/> }
      <History/>
    }
  </div>
}
