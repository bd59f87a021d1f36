// Solving puzzles, and going from one to another.
import test_tabs { css }
import ./helpers { NoLayout, flip, lay, open_puzzle, scores }
import ./state/scrolling { Ruler }

with test_tabs, Ruler = NoLayout {}

test "a puzzle counts as solved only when it's won, and stays solved" {
  tab = open_puzzle(3)
  lay(tab, 1, "E4")
  expect tab.texts(css(".headline strong")) == ["Gold wins, 2 to 1."]
  expect tab.count(css(".solved")) == 0

  tab.click("Try again")
  lay(tab, 1, "B2")
  expect tab.texts(css(".headline strong")) == ["You win, 3 to 2."]
  expect tab.texts(css(".history li")) == ["1. You laid B2: false. C2, D2 and B1 turned true."]

  tab.click("Next puzzle")
  tab.reload()
  expect tab.texts(css(".solved")) == ["3"] and tab.is_visible("Mutual admiration")
}

test "a draw doesn't solve a puzzle" {
  tab = open_puzzle(5)
  flip(tab, "C3")
  lay(tab, 1, "A2")
  expect tab.texts(css(".headline strong")) == ["A draw, at 3 each."]
  expect tab.count(css(".solved")) == 0 and tab.is_visible("Try again")
}

test "winning the last puzzle leads back to the duel" {
  tab = open_puzzle(9)
  flip(tab, "A2")
  lay(tab, 1, "D4")
  flip(tab, "B4")
  for name in ["A1", "E4"] { lay(tab, 1, name) }
  expect tab.texts(css(".solved")) == ["9"]
  tab.click("Back to the duel")
  expect tab.texts(css(".seat h2")) == ["The Skeptic", "You"]
}

test "clicking the open puzzle's number keeps its moves, and Start over doesn't" {
  tab = open_puzzle(9)
  flip(tab, "A2")
  expect scores(tab) == "5-8"
  tab.click("Puzzle 9")
  expect scores(tab) == "5-8" and tab.texts(css(".blue .flips")) == ["1 flip left"]
  tab.click(each("Undo", "Start over"))
  expect scores(tab) == "5-9" and tab.texts(css(".blue .flips")) == ["2 flips left"]
}

test "a finished puzzle stays finished when its number is clicked, but not after another's" {
  (name, number, score) = each(("B2", "Puzzle 3, solved", "3-2"), ("E4", "Puzzle 3", "1-2"))
  tab = open_puzzle(3)
  lay(tab, 1, name)
  tab.click(number)
  expect scores(tab) == score
  tab.click("Puzzle 4")
  tab.click(number)
  expect scores(tab) == "0-2"
}
