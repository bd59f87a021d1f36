import ../rules/game { Seat }
import ../rules/opponent { Level }
import ../rules/sketch { sketch_board }

fn result_against(rival: Level?, top_row: Str) -> Text {
  game = Game(sketch_board(top_row + " F".repeat(20)), Seat {}, Seat {}, :blue)
  result_sentence(:duel(0, :blue, rival), game)
}

test result_against {
  none, "T b+< b+< g+< g-<"         => "Blue wins, 2 to 1."
  none, "T g+< g+< g+< b+<"         => "Gold wins, 3 to 1."
  none, "T b+< g+< b-< b+<"         => "A draw, at 1 each."
  Level.gossip, "T b+< b+< g+< g-<" => "You win, 2 to 1."
  Level.gossip, "T g+< g+< g+< b+<" => "The Gossip wins, 3 to 1."
}
