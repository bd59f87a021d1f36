// Turns and their worths, in English. `game` is always the position before the turn.
import ../rules/advice { Turn }
import ../rules/game { Game }
import ../rules/squares { square_name }
import ./statement_words { sentence }

pub fn advice_sentence(game: Game, turn: Turn) -> Text {
  "The advice is to {turn_phrase(game, turn, "flip", "lay")}, which is worth {signed(turn.worth)}."
}

// This follows the player's name.
pub fn played_sentence(game: Game, turn: Turn) -> Text {
  "{turn_phrase(game, turn, "flipped", "laid")}, which was worth {signed(turn.worth)}."
}

// What a worth means, since a bare number wouldn't say.
pub fn worth_sentence(game: Game) -> Text {
  moment = if game.empty_count() == 1 { "at the end" } else { "after the best answer" }
  "A turn's worth is its player's lead {moment}."
}

fn turn_phrase(game: Game, turn: Turn, flip: Str, lay: Str) -> Text {
  card = game.seat(game.player).hand[turn.slot]
  placed = "“{sentence(card.front)}” on {square_name(turn.square)}"
  square = turn.flip else return "{lay} {placed}"
  "{flip} {square_name(square)} and {lay} {placed}"
}

fn signed(lead: Int) -> Text {
  if lead < 0 { "−{-lead}" } else { "{lead}" }
}
