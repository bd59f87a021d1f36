import json
import test_tabs { css, open_tab, wait }
import ./helpers {
  NoLayout, advice, flip, friends_game, friends_link, hand_card, highlighted, lay, lost_game,
  open_game, open_puzzle, open_save, save_key, scores, square,
}
import ./rules/progress { Progress }
import ./state/scrolling { Ruler }

with test_tabs, Ruler = NoLayout {}

const card = "The card on my right is true"

test "a hint names and highlights the advised turn, and after its flip just the lay" {
  tab = open_game(lost_game.up_to(19))
  save = tab.stored(:local, save_key)
  expect advice(tab) == [] and highlighted(tab) == []
  tab.click("Hint")
  expect advice(tab) == ["The advice is to flip E3 and lay “{card}” on A5, which is worth −3."]
  expect highlighted(tab) == ["E3", card, "A5"] and tab.texts(css(".advised b")) == ["flip", "lay"]
  wait(1m)
  expect scores(tab) == "3-7" and tab.stored(:local, save_key) == save

  flip(tab, "E3")
  expect scores(tab) == "3-6" and advice(tab) == [] and highlighted(tab) == []
  tab.click("Hint")
  expect advice(tab) == ["The advice is to lay “{card}” on A5, which is worth −3."]
  expect highlighted(tab) == [card, "A5"]
  for target in [css(".slot.advised"), square("A5")] { tab.click(target) }
  expect scores(tab) == "4-6" and advice(tab) == [] and highlighted(tab) == []
}

test "a hint stays while a card is picked up or asked about" {
  tab = open_game(lost_game.up_to(19))
  tab.click("Hint")
  for target in [hand_card(1), "Peek at backs", square("B2"), square("E3")] {
    tab.click(target)
    expect advice(tab).size == 1 and tab.count(css(".advised")) == 3
  }
}

test "a hint goes when the position changes, and doesn't come back with it" {
  tab = open_game(lost_game.up_to(19))
  tab.click("Hint")
  (away, back) = each(("Back", "Forward"), ("Puzzles", "Duel"), ("Undo", "Duel"))
  for target in [away, back] {
    tab.click(target)
    expect advice(tab) == [] and highlighted(tab) == []
  }
}

test "a hint goes when another tab moves" {
  (tab, other) = (open_tab("/"), open_tab("/"))
  tab.click("Hint")
  expect highlighted(tab).size == 2
  lay(other, 1, "A1")
  expect advice(tab) == [] and highlighted(tab) == []
}

test "a hint goes when closing a notice, or a link that's held back, shows that the tab is behind" {
  tab = open_save(json.encode(Progress { duel: lost_game.up_to(17), lost: [:puzzle] }))
  tab.click("Hint")
  expect advice(tab).size == 1
  tab.store(:local, save_key, json.encode(Progress { duel: lost_game.up_to(19) }), is_heard: false)
  if each(true, false) { tab.click("Close the notice") } else { tab.visit(friends_link) }
  expect scores(tab) == "3-7" and advice(tab) == [] and highlighted(tab) == []
}

test "Hint is off on the opponent's turn and while looking back" {
  tab = open_tab("/")
  lay(tab, 1, "D3")
  expect tab.is_disabled("Hint")
  wait(10s)
  expect not tab.is_disabled("Hint")
  tab.click("Start")
  expect tab.is_disabled("Hint")
}

test "between friends, a hint is for whoever is to play" {
  tab = open_game(friends_game.up_to(22))
  tab.click("Hint")
  expect advice(tab)[0].ends_with("on E5, which is worth 4.")
  expect tab.count(css(".gold .slot.advised")) == 1 and tab.count(css(".blue .slot.advised")) == 0
  expect tab.is_visible("A turn's worth is its player's lead at the end.")
}

test "a puzzle has only its own hint" {
  tab = open_puzzle(1)
  expect tab.count(css(".coach")) == 0
  tab.click(css("summary"))
  expect tab.is_visible("Pick up a card, and look for a green square.") and highlighted(tab) == []
}
