// The keyboard's shortcuts.
import widgets/shortcuts
import ./looking_back
import ./selection
import ./session
import ./shown

pub type Shortcut = pick_up(slot: Size) | put_down | undo | start | back | forward | present

pub const commands: List<shortcuts.Command<Shortcut>> = [
  shortcuts.Command { id: :put_down, label: "Put a card back", keys: "escape" },
  shortcuts.Command { id: :undo, label: "Take back a move", keys: "mod+z" },
  shortcuts.Command { id: :start, label: "Look at the start", keys: "s" },
  shortcuts.Command { id: :back, label: "Look back a move", keys: "b" },
  shortcuts.Command { id: :forward, label: "Look forward a move", keys: "f" },
  shortcuts.Command { id: :present, label: "Return to the present", keys: "r" },
]

live hand_commands = List.filled_by(shown.game.seat(shown.person).hand.size, slot => {
  shortcuts.Command {
    id: Shortcut.pick_up(slot),
    label: "Pick up card {slot + 1}",
    keys: "{slot + 1}",
  }
})

var listener = shortcuts.Listener()

pub fn press(event: KeyEvent) {
  shortcut = @listener.press(event, commands + @hand_commands) else return
  match shortcut {
    :pick_up(slot) => selection.pick_up(slot)
    :put_down => selection.clear()
    // There's no redo, so a key that's held down mustn't go on taking moves back.
    :undo => if not event.repeat { session.undo() }
    :start => looking_back.look_at(0)
    :back => looking_back.step_back()
    :forward => looking_back.step_forward()
    :present => looking_back.return_to_the_game()
  }
}
