import test_tabs { open_tab }
import ../helpers { NoLayout, flip, open_puzzle, square }
import ../state/scrolling { Ruler }

with test_tabs, Ruler = NoLayout {}

test "a card's arrows point at the neighbors that it names, and its label gives its verdict" {
  tab = open_puzzle(3)
  expect tab.attribute(square("B1", ".accuse"), "transform") == "rotate(180) translate(-15 -51)"
  expect tab.attribute(square("C4", ".vouch"), "transform") == "rotate(90) translate(-15 -51)"
  expect tab.name_of(square("C4")) == "C4: Gold said “The card on my right is true”, which is true"
}

test "a card that says its neighbors disagree has other arrows than one that says they agree" {
  tab = open_puzzle(8)
  expect (tab.count(square("D5", ".contrast")), tab.count(square("D5", ".equate"))) == (2, 0)
  flip(tab, "D5")
  expect (tab.count(square("D5", ".contrast")), tab.count(square("D5", ".equate"))) == (0, 2)
}

test "each stone shows the fact that it is" {
  tab = open_tab("/")
  for (name, word) in [("D2", "true"), ("B4", "false"), ("D4", "true")] {
    expect tab.texts(square(name, ".stone[data-verdict={word}] b")) == [word]
    expect tab.name_of(square(name)) == "{name}: a fixed fact, {word}"
  }
}
