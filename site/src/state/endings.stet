// What ends when the table changes. Whatever changes the game or the shown position calls `after`.
import ./cascade
import ./coach
import ./saved { Follower }
import ./selection
import ./shown

pub type Cause =
  | person  // A move, Undo, Play from here, a new game or a change of mode.
  | opponent
  | another_tab
  | look  // Going to another position in the same game.
  | link

// The saved game, as it was at the last call.
var followed = saved.record

pub fn after(cause: Cause) {
  earlier = @followed
  @followed = saved.record
  has_game_changed = saved.record != earlier

  // These show the table afresh, even if a link has the same game, or just one more move.
  is_afresh = cause is :look | :link

  // Looking back ends with a link, or once the game no longer goes on from that position.
  if cause == :link or (has_game_changed and not saved.record.has_passed(shown.record)) {
    shown.stop_looking_back()
  }

  // A held card, an open chain, a peek or a recheck. Nobody else's move disturbs one in the past.
  match cause {
    :person | :look | :link => selection.clear()
    :another_tab => if not shown.is_looking_back { selection.clear() }
    :opponent => if not shown.is_looking_back { selection.stop_checking() }
  }

  if is_afresh or has_game_changed { coach.drop_hint() }
  coach.drop_review_unless_of(saved.duel)

  // A cascade gives way to the next move's, whichever tab made it, since any of them may make the
  // opponent's. This comes last, because the end of a peek would cut the new one short.
  if is_afresh {
    cascade.end()
  } else if has_game_changed and not shown.is_looking_back {
    cascade.play(saved.record.cascade_since(earlier))
  }
}

pub data Endings {}

pub Endings is Follower {
  fn hear_of_another_tab(self) { after(:another_tab) }
}
