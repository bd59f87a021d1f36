import test_tabs { css, open_tab }
import ../helpers { NoLayout, flip, lay, open_puzzle, scores, square }
import ../rules/puzzles { puzzles }
import ../rules/reasons { chain }
import ../rules/squares { all_squares }
import ../state/scrolling { Ruler }

with test_tabs, Ruler = NoLayout {}

test "clicking a verdict lists its chain of reasons, and draws it on the board" {
  tab = open_tab("/")
  lay(tab, 2, "B5")
  tab.click(square("B5"))
  expect tab.texts(css(".inspector h2")) == ["Why B5 is true"]
  expect tab.texts(css(".inspector .says")) == ["“The card above is false.”", "A fixed fact."]
  expect tab.texts(css(".because")) == ["B4 is false, so it's true.", "It's simply false."]
  expect tab.texts(css(".square:not(.faded) .name")) == ["B4", "B5"]
  expect tab.attribute(css(".trail path"), "d") == "M100 344 l0 12"

  tab.click(square("B5"))
  expect tab.count(css(".inspector, .trail, .faded")) == 0
}

test "an undecided card says what it's waiting for" {
  tab = open_tab("/")
  lay(tab, 1, "A2")
  tab.click(square("A2"))
  expect tab.texts(css(".summary")) == ["Nothing grounds it. Its reasons run out at A1."]
}

test "closing a circle scores nothing, and its reasons say why" {
  tab = open_puzzle(4)
  lay(tab, 1, "B3")
  expect scores(tab) == "0-5"
  tab.click(square("B3"))
  expect tab.texts(css(".summary"))
    == ["Nothing grounds it. Its reasons go round in a circle through B3, C3, C2 and B2."]
  expect tab.count(css(".trail path")) == 4
}

test "a long chain is shown whole, down both of its branches to their stones" {
  tab = open_puzzle(7)
  tab.click(square("B3"))
  expect tab.texts(css(".summary")) == ["Its reasons reach solid ground at C1 and A4."]
  expect tab.texts(css(".inspector li > b")) == ["B3", "B2", "C2", "C1", "B4", "A4"]
  expect tab.texts(css(".inspector li[data-verdict=false] > b")) == ["C1"]
  expect (tab.count(css(".trail rect")), tab.count(css(".trail path"))) == (6, 5)
}

test "two branches that end at the same stone list it once" {
  tab = open_puzzle(8)
  tab.click(square("D4"))
  expect tab.texts(css(".summary")) == ["Its reasons reach solid ground at C4."]
  expect tab.texts(css(".inspector li > b")) == ["D4", "C4", "E4", "E3", "D3", "C3"]
  expect tab.texts(css(".because")) == [
    "C4 is true and E4 is true, so it's true.",
    "It's simply true.",
    "E3 is false, so it's true.",
    "D3 is true, so it's false.",
    "C3 is true, so it's true.",
    "C4 is true, so it's true.",
  ]

  expect tab.texts(css(".inspector li[data-verdict=false] > b")) == ["E3"]
  expect tab.texts(css(".square:not(.faded) .name")) == ["C3", "D3", "E3", "C4", "D4", "E4"]
  expect (tab.count(css(".trail rect")), tab.count(css(".trail path"))) == (6, 6)
}

test "a card that sits on a stone is explained by it, and not the long way round" {
  tab = open_puzzle(8)
  tab.click(square("C3"))
  expect tab.texts(css(".inspector li > b")) == ["C3", "C4"]
  expect tab.texts(css(".summary")) == ["Its reasons reach solid ground at C4."]
  tab.click(square("E4"))
  expect tab.texts(css(".inspector li > b")) == ["E4", "E3", "D3", "C3", "C4"]
  expect scores(tab) == "4-7"
}

test "an undecided card's chain is shown as far as the gap that it's waiting on" {
  tab = open_puzzle(7)
  tab.click(square("C3"))
  expect tab.texts(css(".because")) == [
    "B3 is true and D3 is undecided, so it's undecided.",
    "D2 is empty, so it's undecided.",
    "It's neither true nor false.",
  ]
}

test "a flipped card is explained by what's on its back" {
  tab = open_puzzle(8)
  flip(tab, "C2")
  tab.click(square("B2"))
  expect tab.texts(css(".inspector h2")) == ["Why B2 is false"]
  expect tab.texts(css(".inspector .says")) == [
    "“The card on my right is true.”",
    "“The card below is false.”",
    "“A card above or below is true.”",
    "A fixed fact.",
  ]
}

test "each card and stone on a crowded board shows all of its own chain" {
  index = each(6, 7, 8)
  (tab, board) = (open_puzzle(index + 1), puzzles[index].start().board)
  for start in all_squares {
    if board.is_empty_at(start) { continue }
    tab.click(square(square_name(start)))
    inferences = chain(board, start)
    expect tab.texts(css(".inspector li > b"))
      == inferences.map(inference => square_name(inference.square))
    expect tab.count(css(".square:not(.faded)")) == inferences.size
    expect tab.count(css(".trail path")) == inferences.sum(inference => inference.leans_on.size)
  }
}
