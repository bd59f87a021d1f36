// A duel between two people at one screen.
import test_tabs { css, open_tab, wait }
import ./helpers { NoLayout, hand_card, lay, open_duel, square }
import ./state/scrolling { Ruler }

with test_tabs, Ruler = NoLayout {}

test "two friends take turns, and the page stays out of it" {
  tab = open_tab("/")
  tab.click("New game")
  tab.click(css(".rival b", text: "A friend"))
  tab.click("Deal")
  lay(tab, 1, "A1")
  wait(1m)
  expect tab.texts(css(".headline strong")) == ["Gold's turn."]
  lay(tab, 1, "E5")
  expect tab.texts(css(".history b")) == ["Gold", "Blue"]
}

test "each friend plays from their own hand, and has their own tally" {
  tab = open_duel(none)
  lay(tab, 1, "B5")
  expect tab.texts(css(".gold .own .sentence")) == [
    "The card below is true",
    "The card on my right is true",
    "A card above or below is false",
    "The cards beside me disagree",
  ]
  expect tab.count(css(".blue .slot:disabled")) == 4

  tab.click(hand_card(1))
  tab.hover(square("D1"))
  expect tab.texts(css(".phantom .gold .sentence")) == ["The card below is true"]
  tab.click(square("A1"))
  expect tab.texts(css(".blue .tally")) == ["1 false · 0 undecided"]
  expect tab.texts(css(".gold .tally")) == ["0 false · 1 undecided"]
}
