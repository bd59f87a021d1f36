// Keys that are held down.
import test_tabs { BrowserTab }
import ../helpers { headline, lost_game, open_game, saved }

with test_tabs

// One press of keys such as "ctrl+z", held for so long that the last of them repeats.
fn hold(tab: BrowserTab, chord: Str, repeats: Int) {
  keys = chord.split('+').list()
  for key in keys { tab.key_down(key) }
  for _ in 0..repeats { tab.key_repeat(keys[keys.size - 1]) }
  for key in keys.reversed() { tab.key_up(key) }
}

test "holding Ctrl+Z is one Undo, and pressing it again is another" {
  tab = open_game(lost_game)
  hold(tab, "ctrl+z", 15)
  expect saved(tab).duel.moves.size == 21
  tab.press("ctrl+z")
  expect saved(tab).duel == lost_game.up_to(19)
}

test "holding B or F runs through the moves, and loses none" {
  tab = open_game(lost_game)
  hold(tab, "b", 10)
  expect headline(tab).starts_with("Move 13 of 24.")
  hold(tab, "f", 4)
  expect headline(tab).starts_with("Move 18 of 24.") and saved(tab).duel == lost_game
}
