// The first deal has true stones on D2 and D4, and a false one on B4. Blue opens, and holds "above
// is true", "above is false", "right is false" and "below is true".
import test_tabs { css, open_tab }
import ./helpers { hand_card, lay, scores, square }

with test_tabs

test "a held card shows the verdict that it would get on each empty square" {
  tab = open_tab("/")
  tab.click(hand_card(1))
  expect tab.texts(css(".square:has([data-forecast=true]) .name")) == ["D3", "D5"]
  expect tab.texts(css(".square:has([data-forecast=false]) .name")) == ["B5"]
  expect tab.count(css("[data-forecast=undecided]")) == 19
}

test "a card scores only where it's true" {
  (name, verdict, score) =
    each(("D3", "true", "1-0"), ("B5", "false", "0-0"), ("A1", "undecided", "0-0"))
  tab = open_tab("/")
  lay(tab, 1, name)
  expect tab.texts(square(name, ".sentence")) == ["The card above is true"]
  expect tab.texts(square(name, ".stamp")) == [verdict]
  expect scores(tab) == score
  expect tab.texts(css(".blue .tally"))
    == ["{Int(name == "B5")} false · {Int(name == "A1")} undecided"]
}

test "a card isn't laid on a stone, or after it's been put back" {
  tab = open_tab("/")
  tab.click(hand_card(1))
  tab.click(hand_card(1))
  tab.click(square("D3"))
  tab.click(hand_card(1))
  tab.press("escape")
  tab.click(square("D3"))
  lay(tab, 1, "D2")
  expect tab.count(css(".laid")) == 0
}

test "a second card isn't laid out of turn" {
  tab = open_tab("/")
  lay(tab, 1, "D3")
  lay(tab, 2, "B5")
  expect tab.count(css(".laid")) == 1
}

test "the game outlasts a reload" {
  tab = open_tab("/")
  lay(tab, 1, "D3")
  tab.reload()
  expect scores(tab) == "1-0"
}
