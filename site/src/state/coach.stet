// The advice that the person has asked for. None of it is saved.
import ../rules/advice { Turn }
import ./session

pub var hint: Turn? = none
pub live can_hint = session.is_persons_turn and not session.is_looking_back

// The turn that's marked on the table.
pub live advised = @hint

pub fn give_hint() {
  if @can_hint and @hint is none { @hint = session.record.advice() }
}

pub fn drop_hint() { @hint = none }
