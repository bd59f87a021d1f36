// Reviewing a duel, on the page.
import json
import test_tabs { BrowserTab, becomes_true, css, wait }
import ./helpers {
  NoLayout, address_of, advice, flip, friends_game, headline, highlighted, lay, lost_game, marks,
  move_numbered, moves_named, open_game, open_puzzle, play_a_round, play_from_here, review,
  save_key, scores, square,
}
import ./rules/progress { Progress }
import ./rules/record { Record }
import ./state/scrolling { Ruler }

with test_tabs, Ruler = NoLayout {}

const blues_marks: List<Text> = [
  "22. cost 2", "20. cost 2", "18. cost 1", "15. cost 1", "13. cost 1", "11. cost 1", "9. cost 1",
  "7. cost 1",
]

fn lesson(tab: BrowserTab) -> List<Text> { tab.texts(css(".coach h2, .coach p")) }

test "a review marks the turns that cost something, and opens the earliest of the costliest" {
  set_time_limit(120s)
  tab = open_game(lost_game)
  save = tab.stored(:local, save_key)
  review(tab)
  expect marks(tab) == blues_marks
  expect headline(tab).starts_with("Move 19 of 24.") and scores(tab) == "3-7"
  expect highlighted(tab) == ["E3", "The card on my right is true", "A5"]
  expect lesson(tab) == [
    "Move 20 cost 2",
    "You laid “The card on my right is true” on C2, which was worth −5.",
    "The advice is to flip E3 and lay “The card on my right is true” on A5, which is worth −3.",
  ]

  tab.click("Move 13 cost 1")
  expect headline(tab).starts_with("Move 12 of 24.")
  expect highlighted(tab) == ["The card on my right is false", "A4"]
  expect lesson(tab)[1..] == [
    "You laid “The card on my left is true” on E1, which was worth −3.",
    "The advice is to lay “The card on my right is false” on A4, which is worth −2.",
  ]

  tab.click("Move 18 cost 1")
  expect highlighted(tab)[1..] == ["C5"] and advice(tab)[0].ends_with("on C5, which is worth −5.")

  tab.click("Return to the game")
  expect highlighted(tab) == [] and lesson(tab)[0] == "8 turns cost something"
  expect marks(tab) == blues_marks and tab.stored(:local, save_key) == save
}

test "playing on from a mark clears them all, and a turn that's played as advised gets none" {
  set_time_limit(120s)
  tab = open_game(lost_game)
  review(tab)
  play_from_here(tab)
  expect marks(tab) == [] and highlighted(tab) == [] and not tab.is_visible("Review the game")
  flip(tab, "E3")
  for target in ["Hint", css(".slot.advised"), square("A5")] { tab.click(target) }
  wait(20s)
  play_a_round(tab)
  review(tab)
  expect marks(tab).filter(mark => not mark.starts_with("2")) == blues_marks[2..]
  expect tab.count(css("#move-20 .cost, #move-21 .cost")) == 0
}

test "between friends, both players' turns are marked" {
  set_time_limit(120s)
  tab = open_game(friends_game.up_to(22))
  lay(tab, 2, "E5")
  expect scores(tab) == "5-8"
  review(tab)
  expect marks(tab) == ["23. cost 1"] + blues_marks
  tab.click("Move 23 cost 1")
  words = lesson(tab)
  expect words[1].starts_with("Gold laid") and words[1].ends_with("on E5, which was worth 3.")
  expect words[2].starts_with("The advice is to flip") and words[2].ends_with("is worth 4.")
  expect tab.count(css(".gold .slot.advised")) == 1
}

test "a turn with a flip has one mark, which leads to the position before the flip" {
  set_time_limit(120s)
  moves = friends_game.moves[..22] + moves_named("D1 1E5")
  tab = open_game(Record { ..friends_game, moves })
  review(tab)
  expect marks(tab)[0].starts_with("24.") and marks(tab)[1..] == blues_marks
  tab.click(css("#move-24 .cost"))
  expect headline(tab).starts_with("Move 22 of 24.")
  expect lesson(tab)[1].starts_with("Gold flipped D1 and laid")
}

test "if no turn cost anything, it says so, and how far it looks" {
  set_time_limit(120s)
  var duel = Record { setup: lost_game.setup }
  while duel.advice() is some(turn) { duel = duel.after(duel.page_move() else turn.moves()[0]) }
  tab = open_game(duel)
  review(tab)
  expect lesson(tab) == ["No turn cost anything", "The review looks only one answer ahead."]
  expect marks(tab) == [] and tab.is_disabled("Return to the game")
}

test "only a duel that's over can be reviewed, even while looking back" {
  tab = open_game(lost_game.up_to(23))
  expect not tab.is_visible("Review the game")
  tab.click("Start")
  wait(10s)
  expect tab.is_visible("Review the game")

  puzzle = open_puzzle(3)
  lay(puzzle, 1, "B2")
  expect not puzzle.is_visible("Review the game")
}

fn start_a_review() -> BrowserTab {
  tab = open_game(lost_game)
  tab.click("Review the game")
  expect becomes_true(1s, () => tab.is_visible("Reviewing turn 3 of 11…"))
  tab
}

test "a review shows its progress, and leaves the view to someone who's looking back" {
  set_time_limit(120s)
  tab = start_a_review()
  expect (tab.attribute(css("progress"), "max"), marks(tab).size) == (some("11"), 0)
  tab.click(move_numbered(3))
  wait(1s)
  expect marks(tab) == blues_marks and headline(tab).starts_with("Move 3 of 24.")
}

test "a review that ends among the puzzles leaves them alone, and keeps its marks for the duel" {
  set_time_limit(120s)
  tab = start_a_review()
  tab.click("Puzzles")
  for name in ["A1", "B1"] { lay(tab, 1, name) }
  wait(1s)
  expect marks(tab) == [] and tab.is_disabled("Return to the game")
  tab.click("Duel")
  expect marks(tab) == blues_marks and scores(tab) == "4-8"
}

test "any change to the moves ends a review, even if they then come back" {
  set_time_limit(120s)
  tab = start_a_review()
  if each(true, false) {
    wait(1s)
    tab.click("Return to the game")
  }

  if each(true, false) {
    tab.click("Undo")
    lay(tab, 1, "A5")
  } else {
    // Another tab does this, and is back among the puzzles before this one hears.
    tab.click("Puzzles")
    for duel in [lost_game.up_to(21), lost_game] {
      tab.store(:local, save_key, json.encode(Progress { mode: :puzzles, duel }))
    }

    tab.click("Duel")
  }

  wait(20s)
  expect scores(tab) == "4-8" and marks(tab) == [] and tab.is_visible("Review the game")
}

test "a change that a tab had missed ends its review, even if a link then brings the moves back" {
  set_time_limit(120s)
  tab = open_game(lost_game)
  review(tab)
  expect marks(tab) == blues_marks
  tab.store(:local, save_key, json.encode(Progress { duel: lost_game.up_to(19) }), is_heard: false)
  tab.visit(address_of(lost_game))
  expect scores(tab) == "4-8" and marks(tab) == []
}

test "no run of clicks and keys breaks the page, after a review" {
  set_time_limit(180s)
  tab = open_game(lost_game)
  review(tab)
  tab.run_random_steps(100)
}
