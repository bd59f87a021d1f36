// Going from one position to another in the saved game. Each tab looks back by itself.
import ../rules/review { costliest }
import ./coach
import ./endings
import ./saved
import ./shown

// Shows the table as it stood after that many moves.
pub fn look_at(count: Size) {
  claim never uses Storage

  if count > saved.record.moves.size or count == shown.record.moves.size { return }
  shown.revisit(count)
  endings.after(:look)
}

pub fn step_back() {
  if not shown.record.moves.is_empty() { look_at(shown.record.moves.size - 1) }
}

pub fn step_forward() {
  if shown.is_looking_back { look_at(shown.record.moves.size + 1) }
}

pub fn return_to_the_game() { look_at(saved.record.moves.size) }

// There are no marks until a review has finished.
task open_the_costliest_turn {
  restart on coach.stage

  claim never uses Storage

  if costliest(coach.marks) is some(worst) and not shown.is_looking_back { look_at(worst.start) }
}
