import json
import test_tabs { BrowserTab, becomes_true, css, open_tab, wait }
import ../helpers {
  NoLayout, flip, headline, lay, lost_game, move_count, move_numbered, open_game, open_puzzle,
  play_from_here, save_key, scores, shouters,
}
import ../rules/progress { Progress }
import ../state/scrolling { Ruler }

with test_tabs, Ruler = NoLayout {}

fn question(tab: BrowserTab) -> List<Text> { tab.texts(css("dialog p")) }

test "it asks first, and drops just the later moves if that's agreed" {
  tab = open_game(lost_game)
  expect not tab.is_visible("Play from here")
  tab.click(move_numbered(19))
  tab.click("Play from here")
  expect question(tab) == ["5 moves will be dropped for good."]
  if each(true, false) { tab.click("Cancel") } else { tab.press("escape") }
  expect move_count(tab) == 24 and headline(tab).starts_with("Move 19 of 24.")

  play_from_here(tab)
  expect move_count(tab) == 19 and scores(tab) == "3-7" and headline(tab).starts_with("Your turn.")
  expect tab.stored(:local, save_key) == json.encode(Progress { duel: lost_game.up_to(19) })
}

test "the opponent moves if it's its turn, and its cascade plays" {
  tab = open_game(lost_game)
  tab.click(move_numbered(15))
  tab.click("Play from here")
  expect question(tab) == ["9 moves will be dropped for good."]
  tab.click("Drop and play")
  expect scores(tab) == "6-6" and shouters(tab) == []
  expect becomes_true(5s, () => move_count(tab) == 16)
  expect shouters(tab) == ["A3", "B3", "C3"]
  wait(20s)
  tab.reload()
  expect move_count(tab) == 17 and scores(tab) == "3-7"
  expect tab.texts(move_numbered(17)) == ["17. The Skeptic laid D5: true."]
}

test "the same cards are drawn again" {
  tab = open_game(lost_game)
  tab.click(move_numbered(4))
  hands = tab.texts(css(".hand"))
  tab.click(move_numbered(2))
  play_from_here(tab)
  lay(tab, 1, "B3")
  wait(10s)
  expect tab.texts(css(".hand")) == hands
}

test "a solved puzzle stays solved" {
  tab = open_puzzle(5)
  flip(tab, "B3")
  lay(tab, 1, "E4")
  expect scores(tab) == "2-1"
  for (step, score) in [("Back", "1-1"), ("Start", "1-6")] {
    tab.click(step)
    expect scores(tab) == score
  }

  tab.click("Play from here")
  expect question(tab) == ["2 moves will be dropped for good."]
  tab.click("Drop and play")
  expect tab.texts(css(".blue .flips")) == ["1 flip left"] and tab.count(css(".slot:enabled")) == 1
  tab.reload()
  expect tab.texts(css(".solved")) == ["5"] and move_count(tab) == 0
}

test "the question counts a move that's made while it's open" {
  tab = open_tab("/")
  lay(tab, 1, "D3")
  for target in ["Start", "Play from here"] { tab.click(target) }
  expect question(tab) == ["1 move will be dropped for good."]
  wait(10s)
  expect question(tab) == ["2 moves will be dropped for good."]
}

test "the question goes if another tab takes back the shown move" {
  (tab, other) = (open_game(lost_game.up_to(4)), open_tab("/"))
  for target in ["Back", "Play from here"] { tab.click(target) }
  expect question(tab).size == 1
  other.click("Undo")
  expect question(tab) == [] and move_count(tab) == 2
}

test "it drops no move that the question didn't count" {
  tab = open_game(lost_game.up_to(4))
  for target in ["Back", "Play from here"] { tab.click(target) }
  newer = json.encode(Progress { duel: lost_game.up_to(6) })
  tab.store(:local, save_key, newer, is_heard: false)
  tab.click("Drop and play")
  expect tab.stored(:local, save_key) == newer
  expect question(tab) == ["3 moves will be dropped for good."]
}
