// Picking up a card, and laying it.
import test_tabs { css, open_tab, wait }
import ./helpers { NoLayout, hand_card, lay, open_puzzle, scores, square }
import ./state/scrolling { Ruler }

with test_tabs, Ruler = NoLayout {}

test "a held card shows the verdict that it would get on each empty square" {
  tab = open_tab("/")
  tab.click(hand_card(1))
  expect tab.texts(css(".square:has([data-forecast=true]) .name")) == ["D3", "D5"]
  expect tab.texts(css(".square:has([data-forecast=false]) .name")) == ["B5"]
  expect tab.count(css("[data-forecast=undecided]")) == 19
}

test "the page doesn't speak of green squares when there are none" {
  tab = open_puzzle(4)
  tab.click(hand_card(2))
  expect tab.has_text(css(".headline"), "Green ones score.")
  tab.click(hand_card(1))
  expect tab.has_text(css(".headline"), "That card isn't true anywhere yet.")
}

test "a card scores only where it's true" {
  (name, verdict, score) =
    each(("D3", "true", "1-0"), ("B5", "false", "0-0"), ("A1", "undecided", "0-0"))
  tab = open_tab("/")
  lay(tab, 1, name)
  expect tab.texts(square(name, ".sentence")) == ["The card above is true"]
  expect tab.texts(square(name, ".stamp")) == [verdict]
  expect scores(tab) == score
  expect tab.texts(css(".blue .tally"))
    == ["{Int(name == "B5")} false · {Int(name == "A1")} undecided"]
}

test "a card isn't laid on a stone, or after it's been put back" {
  tab = open_tab("/")
  tab.click(hand_card(1))
  tab.click(hand_card(1))
  tab.click(square("D3"))
  tab.click(hand_card(1))
  tab.press("escape")
  tab.click(square("D3"))
  lay(tab, 1, "D2")
  expect tab.count(css(".laid")) == 0
}

test "a second card isn't laid out of turn" {
  tab = open_tab("/")
  lay(tab, 1, "D3")
  lay(tab, 2, "B5")
  expect tab.count(css(".laid")) == 1
}

test "a card that's picked up on the opponent's turn is still held, and forecast, after its answer" {
  tab = open_tab("/")
  lay(tab, 1, "D3")
  held = css(".slot[aria-pressed=true] .sentence")
  tab.click(css(".own .sentence", text: "The card above is false"))
  expect tab.texts(held) == ["The card above is false"] and tab.count(css("[data-forecast]")) == 0
  wait(5s)
  expect tab.texts(css(".history li"))[0] == "2. The Skeptic laid D1: true."
  expect tab.texts(held) == ["The card above is false"]
  expect tab.texts(css(".square:has([data-forecast=true]) .name")) == ["B5"]
}
