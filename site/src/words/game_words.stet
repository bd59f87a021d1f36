// The players and what they do, in English.
import ../rules/cards { Player }
import ../rules/record { Setup }

pub fn player_name(setup: Setup, player: Player) -> Text {
  match (player, setup.rival()) {
    (:blue, none) => "Blue"
    (:gold, none) => "Gold"
    (:blue, some(_)) => "You"
    (:gold, some(level)) => level.title
  }
}
