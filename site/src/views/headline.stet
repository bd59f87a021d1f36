// The line above the board, which says what to do now.
import ../state/selection
import ../state/session
import ../words/game_words { result_sentence, turn_heading }
import ./puzzle_brief { PuzzleExit }

pub view Headline() {
  game = session.game
  player = if game.is_over() { game.leader() } else { game.player }

  <div class="headline {player?.name else "drawn"}" class.over={game.is_over()}>
    <p role="status">
      if selection.is_peeking {
        "These are the backs of the cards."
      } else if selection.attention is :rechecking(recheck) {
        if recheck.is_done() {
          "A new order, and the same verdicts."
        } else {
          "Truth is spreading from the stones…"
        }
      } else if game.is_over() {
        <strong>{result_sentence(session.setup, game)}</strong>
      } else {
        <strong>{turn_heading(session.setup, game.player)}</strong>
        " {advice()}"
      }
    </p>
    if game.is_over() and session.setup is :puzzle(index) { <PuzzleExit index={index}/> }
  </div>
}

fn advice() -> Str {
  if not session.is_persons_turn { return "It's searching for a cascade." }
  if selection.held_slot is not none { return "Lay it on a square. Green ones score." }
  if session.game.has_flipped { return "Now pick a card to lay." }
  if session.game.flips().is_empty() { return "Pick a card from your hand." }
  "Pick a card to lay, or first flip one on the board."
}
