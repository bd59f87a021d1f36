// The keyboard's shortcuts.
import widgets/shortcuts
import ./selection
import ./session

pub type Shortcut = pick_up(slot: Size) | put_down | undo

pub const commands: List<shortcuts.Command<Shortcut>> = [
  shortcuts.Command { id: :put_down, label: "Put a card back", keys: "escape" },
  shortcuts.Command { id: :undo, label: "Take back a move", keys: "mod+z" },
]

live hand_commands = List.filled_by(session.game.seat(session.person).hand.size, slot => {
  shortcuts.Command {
    id: Shortcut.pick_up(slot),
    label: "Pick up card {slot + 1}",
    keys: "{slot + 1}",
  }
})

var listener = shortcuts.Listener()

pub fn press(event: KeyEvent) {
  shortcut = @listener.press(event, commands + @hand_commands) else return
  match shortcut {
    :pick_up(slot) => selection.pick_up(slot)
    :put_down => selection.clear()
    :undo => session.undo()
  }
}
