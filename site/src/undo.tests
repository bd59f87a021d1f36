// What Undo takes back.
import test_tabs { css }
import ./helpers { NoLayout, flip, lay, open_duel, open_with_a_chain, scores, square }
import ./state/scrolling { Ruler }

with test_tabs, Ruler = NoLayout {}

test "Undo takes back a flip, and then a card together with the page's answer" {
  tab = open_with_a_chain()
  flip(tab, "A4")
  tab.click("Undo")
  expect scores(tab) == "2-2" and tab.texts(css(".blue .flips")) == ["2 flips left"]
  tab.click(square("A5"))
  tab.click("Undo")
  expect scores(tab) == "1-1" and tab.count(css(".inspector")) == 0
}

test "between friends, Undo takes back just the last move, whoever made it" {
  tab = open_duel(none)
  lay(tab, 1, "D3")
  flip(tab, "D3")
  lay(tab, 1, "D1")
  for earlier in ["Gold Blue", "Blue", ""] {
    tab.click("Undo")
    expect tab.texts(css(".history b")).join(" ") == earlier
  }
}
