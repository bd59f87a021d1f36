import test_tabs { becomes_true, css, open_tab, wait }
import ../helpers { NoLayout, hand_card, lay, open_puzzle, square }
import ../state/scrolling { Ruler }

with test_tabs, Ruler = NoLayout {}

test "checking again wipes the verdicts, and finds the same ones in a new order" {
  tab = open_puzzle(9)
  verdicts = tab.texts(css(".stamp"))
  var orders = Set<Text>()
  for _ in 0..2 {
    tab.click("Check again")
    expect tab.texts(css(".stamp")).all(word => word == "undecided")
    wait(10s)
    expect tab.texts(css(".stamp")) == verdicts
    expect tab.is_visible("A new order, and the same verdicts.")
    orders.add(tab.texts(css(".order"))[0])
  }

  expect orders.size == 2
}

test "a recheck shows truth spreading outward, so no card is decided before its reason" {
  tab = open_puzzle(4)
  row = ["A4", "A5", "B5", "C5", "D5", "E5"]
  tab.click("Check again")
  for reached in 1..=row.size {
    order = "In a shuffled order: {row[..reached].join(", ")}"
    expect becomes_true(1s, () => tab.is_visible(order))
    expect tab.count(css(".board .face[data-verdict=true]")) == reached - 1
  }
}

test "the page's move ends a recheck, so that its card isn't left without a verdict" {
  tab = open_tab("/")
  lay(tab, 1, "D3")
  tab.click("Check again")
  wait(10s)
  expect tab.texts(css(".stamp")) == ["true", "true"]
}

test "peeking shows each card's back, until a card is picked up" {
  tab = open_puzzle(6)
  tab.click("Peek at backs")
  expect tab.texts(square("B4", ".sentence")) == ["The card on my right is true"]
  expect tab.texts(css(".own .sentence")) == ["The card above is false"]
  tab.click(hand_card(1))
  expect tab.texts(square("B4", ".sentence")) == ["The card on my left is true"]
  expect tab.texts(css(".own .sentence, .back"))
    == ["The card above is true", "back: above is false"]
}
