// The players and what they do, in English.
import ../rules/cards { Player }
import ../rules/cascades { Change }
import ../rules/game { Game }
import ../rules/record { Event, Setup }
import ../rules/squares { square_name }
import ../rules/statements { Verdict }
import ./lists { listed }

pub fn player_name(setup: Setup, player: Player) -> Text {
  if is_you(setup, player) { return "You" }
  if player == :blue { "Blue" } else { setup.rival()?.title else "Gold" }
}

fn is_you(setup: Setup, player: Player) -> Bool { not setup.is_person(player.other()) }

pub fn possessive(setup: Setup, player: Player) -> Text {
  if is_you(setup, player) { "Your" } else { "{player_name(setup, player)}'s" }
}

pub fn turn_heading(setup: Setup, player: Player) -> Text { "{possessive(setup, player)} turn." }

pub fn result_sentence(setup: Setup, game: Game) -> Text {
  winner = game.leader() else return "A draw, at {game.board.score(:blue)} each."
  verb = if is_you(setup, winner) { "win" } else { "wins" }
  score = "{game.board.score(winner)} to {game.board.score(winner.other())}"
  "{player_name(setup, winner)} {verb}, {score}."
}

// This follows the player's name.
pub fn move_sentence(event: Event) -> Text {
  match event.move {
    :lay(_, square) => "laid {square_name(square)}: {event.verdict.word}."
    :flip(square) => "flipped {square_name(square)}: {event.verdict.word}."
  }
}

// Gives "B1 and C1 turned false. D1 turned true."
pub fn cascade_sentence(changes: [Change], verb: Str) -> Text {
  Verdict.all
    .filter_map(verdict => {
      names =
        changes.filter(change => change.to == verdict).map(change => square_name(change.square))
      if names.is_empty() { none } else { some("{listed(names)} {verb} {verdict.word}.") }
    })
    .join(" ")
}
