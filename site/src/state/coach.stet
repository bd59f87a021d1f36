// The advice that the person has asked for. None of it is saved.
import worker
import ../rules/advice { Turn }
import ../rules/record { Record }
import ../rules/review { Finding, marks_among, review_turn, turns_to_review }
import ./saved
import ./shown

// Long enough for the page to be drawn, and to hear a click.
const breather = 50ms

pub var hint: Turn? = none
pub live can_hint = shown.is_persons_turn and not shown.is_looking_back

pub type Stage = not_asked | working(done: Size, total: Size) | finished(marks: List<Finding>)

// The review, and the duel that it's of.
pub var stage = Stage.not_asked
var reviewed: Record? = none

pub live marks = if @stage is :finished(found) and @reviewed == saved.record { found } else { [] }

// The marked turn that was played from the position on the table.
pub live lesson = @marks.first_where(mark => mark.start == shown.record.moves.size)

// The turn that's highlighted on the table.
pub live advised: Turn? = if @lesson is some(mark) { mark.advised } else { @hint }

pub fn give_hint() {
  claim never uses Storage

  if @can_hint and @hint is none { @hint = saved.record.advice() }
}

pub fn drop_hint() { @hint = none }

pub action review_the_game() {
  restart if running

  claim never uses Storage

  duel = saved.record
  turns = turns_to_review(duel)
  @reviewed = duel
  var findings = List<Finding>()
  for done, number in turns {
    @stage = :working(done, turns.size)
    findings.push(await think_over(duel, number))
  }

  @stage = :finished(marks_among(findings))
}

fn think_over(duel: Record, number: Size) -> Finding {
  if await worker.run(() => review_turn(duel, number)) is some(finding) { return finding }

  // The worker couldn't be loaded, perhaps because the network has gone.
  await sleep(breather)
  review_turn(duel, number)
}

// A review is of one list of moves, so it ends as soon as the duel has any other.
pub fn drop_review_unless_of(duel: Record) {
  if @reviewed == duel { return }
  review_the_game.stop()
  @stage = :not_asked
  @reviewed = none
}
