// The buttons that step through a game's moves.
import ../state/looking_back
import ../state/shown

pub view Steps() {
  is_at_start = shown.record.moves.is_empty()
  is_at_end = not shown.is_looking_back

  <div id="steps" class="steps" role="group" aria-label="Look back">
    <Step label="Start" is_off={is_at_start} on.press={looking_back.look_at(0)}/>
    <Step label="Back" is_off={is_at_start} on.press={looking_back.step_back()}/>
    <Step label="Forward" is_off={is_at_end} on.press={looking_back.step_forward()}/>
    <Step
      label="Return to the game"
      is_off={is_at_end}
      on.press={looking_back.return_to_the_game()}
    />
  </div>
}

// `disabled` would drop the keyboard's focus on reaching either end of the game.
view Step(label: Str, is_off: Bool, on.press) {
  <button class="small" aria-disabled={is_off} on.click={on.press()}>{label}</button>
}
