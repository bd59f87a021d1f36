// The position that's on the table. It's the saved game, unless this tab is looking back.
import ../rules/cards { Player }
import ../rules/game { Move }
import ../rules/record { Record }
import ./saved

// The earlier position that the person is looking back at. The saved game has always passed it.
var revisited: Record? = none
pub live is_looking_back = @revisited is not none

pub live record = @revisited else saved.record
pub live setup = saved.record.setup
pub live game = @record.game()
pub live is_persons_turn = not @game.is_over() and @setup.is_person(@game.player)

// The player that the page is speaking to. They can pick up their next card while it thinks.
pub live person = if @is_persons_turn { @game.player } else { Player.blue }

pub fn can_play(move: Move) -> Bool {
  not @is_looking_back and @is_persons_turn and @game.allows(move)
}

pub fn revisit(count: Size) {
  @revisited = if count < saved.record.moves.size { saved.record.up_to(count) } else { none }
}

pub fn stop_looking_back() { @revisited = none }
