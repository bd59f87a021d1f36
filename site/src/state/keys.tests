import json
import test_tabs { BrowserTab, css, open_tab }
import ../helpers {
  NoLayout, friends_game, headline, lost_game, moves_named, open_game, open_puzzle, open_save,
  open_with_a_chain, saved, scores, square,
}
import ../rules/progress { Progress }
import ../rules/record { Record }
import ./scrolling { Ruler }

with test_tabs, Ruler = NoLayout {}

test "a turn can be played, and undone, from the keyboard" {
  tab = open_puzzle(3)
  tab.focus(square("A1"))
  for key in ["up", "2", "1", "right", "down"] { tab.press(key) }
  expect tab.texts(css(".square:has(.omen) .name")) == ["B1", "C2", "D2"]
  expect tab.texts(css(".phantom .sentence, .phantom .stamp"))
    == ["The card on my left is true", "false"]
  tab.press("enter")
  expect scores(tab) == "3-2"
  tab.press("ctrl+z")
  expect scores(tab) == "0-2"
}

test "each arrow key moves one square its own way" {
  (key, name) = each(("up", "C2"), ("right", "D3"), ("down", "C4"), ("left", "B3"))
  tab = open_tab("/")
  tab.focus(square("C3"))
  tab.press(key)
  expect tab.is_focused(square(name))
}

test "keys that are pressed while the rules are open don't reach the game" {
  tab = open_with_a_chain()
  tab.click("Rules")
  expect tab.is_visible("Back to the table")
  tab.press("ctrl+z")
  tab.press("escape")
  expect not tab.is_visible("Back to the table") and scores(tab) == "2-2"
}

// One press of keys such as "ctrl+z", held for so long that the last of them repeats.
fn hold(tab: BrowserTab, chord: Str, repeats: Int) {
  keys = chord.split('+').list()
  for key in keys { tab.key_down(key) }
  for _ in 0..repeats { tab.key_repeat(keys[keys.size - 1]) }
  for key in keys.reversed() { tab.key_up(key) }
}

test "holding Ctrl+Z is one Undo, and pressing it again is another" {
  tab = open_game(lost_game)
  hold(tab, "ctrl+z", 15)
  expect saved(tab).duel.moves.size == 21
  tab.press("ctrl+z")
  expect saved(tab).duel == lost_game.up_to(19)
}

test "holding B or F runs through the moves, and loses none" {
  tab = open_game(lost_game)
  hold(tab, "b", 10)
  expect headline(tab).starts_with("Move 13 of 24.")
  hold(tab, "f", 4)
  expect headline(tab).starts_with("Move 18 of 24.") and saved(tab).duel == lost_game
}

test "whichever key makes an Undo, and however long it's held, each press makes just one" {
  set_time_limit(120s)
  puzzle = Record { setup: :puzzle(8), moves: moves_named("A2 1D4 B4 1A1") }

  // A save, and how many moves are left after one Undo and after two.
  (save, counts) = each(
    (Progress { duel: lost_game }, [21, 19]),
    (Progress { duel: friends_game }, [23, 22]),
    (Progress { mode: :puzzles, puzzle }, [3, 2]),
  )
  (target, chord) = each(
    (square("C3"), "ctrl+z"),
    ("Undo", "ctrl+z"),
    ("Undo", "enter"),
    ("Undo", "shift+enter"),
    ("Undo", "space"),
  )
  tab = open_save(json.encode(save))
  tab.focus(target)
  for at, repeats in [1, 30] {
    hold(tab, chord, repeats)
    expect saved(tab).current() == save.current().up_to(counts[at])
  }
}
