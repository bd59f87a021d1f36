// The line above the board, which says what to do now.
import ../rules/game { Game }
import ../rules/squares { all_squares, square_name }
import ../rules/statements { Verdict }
import ../state/saved
import ../state/selection
import ../state/shown
import ../words/game_words { move_sentence, player_name, result_sentence, turn_heading }
import ./play_from_here { PlayFromHere }
import ./puzzle_brief { PuzzleExit }

pub view Headline() {
  game = shown.game
  player = if game.is_over() { game.leader() } else { game.player }

  // The last move is always read out. After a person's own flip there's room to show it too.
  shows_the_flip = game.has_flipped
    and shown.is_persons_turn
    and not shown.is_looking_back
    and selection.attention is :idle

  <div
    id="headline"
    class="headline {player?.name else "drawn"}"
    class.past={shown.is_looking_back}
    class.over={game.is_over()}
    class.two-lines={shows_the_flip}
  >
    <p class.sr-only={not shows_the_flip} aria-live="polite">
      if saved.events.last() is some(event) {
        "{player_name(shown.setup, event.player)} {move_sentence(event)}"
      }
    </p>
    <p role="status">
      if shown.is_looking_back { <strong>{past_heading()}</strong> " " }
      if selection.is_peeking {
        "These are the backs of the cards."
      } else if selection.attention is :rechecking(recheck) {
        if recheck.is_done() {
          "A new order, and the same verdicts."
        } else {
          "Truth is spreading from the stones…"
        }
      } else if shown.is_looking_back {
        {past_move()}
      } else if game.is_over() {
        <strong>{result_sentence(shown.setup, game)}</strong>
      } else {
        <strong>{turn_heading(shown.setup, game.player)}</strong>
        " {prompt(game)}"
      }
    </p>
    if shown.is_looking_back { <PlayFromHere/> }
    if game.is_over() and shown.setup is :puzzle(index) { <PuzzleExit index={index}/> }
  </div>
}

fn past_heading() -> Text {
  number = shown.record.moves.size
  if number == 0 { "The start." } else { "Move {number} of {saved.record.moves.size}." }
}

fn past_move() -> Text {
  event = shown.record.events().last() else return "No move has been made yet."
  "{player_name(shown.setup, event.player)} {move_sentence(event)}"
}

fn prompt(game: Game) -> Text {
  if not shown.is_persons_turn {
    some(:flip(square)) = saved.record.moves.last() else return "It's searching for a cascade."
    return "It has flipped {square_name(square)}!"
  }

  can_flip = not game.flips().is_empty()
  if can_flip and game.is_last_call_for_flips() {
    return "Use a flip before you lay a card, or lose it."
  }

  if selection.held_slot is not none { return prompt_for_held_card() }
  if can_flip {
    "Pick a card to lay, or click one on the board."
  } else {
    "Pick a card from your hand."
  }
}

fn prompt_for_held_card() -> Text {
  can_score = all_squares.any(square => selection.forecast(square) == Verdict.truthful)
  if can_score {
    "Lay it on a square. Green ones score."
  } else {
    "That card isn't true anywhere yet."
  }
}
