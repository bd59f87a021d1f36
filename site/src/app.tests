// The page as a whole. Each subject has its own file, here or beside the code that it tests.
import test_tabs { becomes_true, css, open_tab, wait }
import ./helpers {
  NoLayout, flip, hand_card, lay, open_duel, open_puzzle, open_with_a_chain, play_a_round, scores,
  square,
}
import ./rules/opponent { Level }

with test_tabs, Ruler = NoLayout {}

test "a whole game ends with a result that matches the true cards on the board" {
  tab = open_tab("/")
  for _ in 0..11 { play_a_round(tab) }
  blue = tab.count(css(".board .blue[data-verdict=true]"))
  gold = tab.count(css(".board .gold[data-verdict=true]"))
  expect tab.count(css(".laid")) == 22 and scores(tab) == "{blue}-{gold}"
  expect tab.texts(css(".headline strong")) == ["The Skeptic wins, {gold} to {blue}."]
}

test "clicking a verdict lists its chain of reasons, and draws it on the board" {
  tab = open_tab("/")
  lay(tab, 2, "B5")
  tab.click(square("B5"))
  expect tab.texts(css(".inspector h2")) == ["Why B5 is true"]
  expect tab.texts(css(".inspector .says")) == ["“The card above is false.”", "A fixed fact."]
  expect tab.texts(css(".because")) == ["B4 is false, so it's true.", "It's simply false."]
  expect tab.texts(css(".square:not(.faded) .name")) == ["B4", "B5"]
  expect tab.attribute(css(".trail path"), "d") == "M100 344 l0 12"

  tab.click(square("B5"))
  expect tab.count(css(".inspector, .trail, .faded")) == 0
}

test "an undecided card says what it's waiting for" {
  tab = open_tab("/")
  lay(tab, 1, "A2")
  tab.click(square("A2"))
  expect tab.texts(css(".summary")) == ["Nothing grounds it. Its reasons run out at A1."]
}

test "weak spots are listed worst first, and each leads to its card" {
  tab = open_with_a_chain()
  expect tab.texts(css(".threat b")) == ["−2", "−1"]
  expect tab.texts(css(".threat span"))
    == ["Flipping A4 would discredit A4 and A5.", "Flipping A5 would discredit A5."]
  tab.click(css(".threat:first-of-type"))
  expect tab.texts(css(".outcome")) == ["A4 and A5 would turn false."]
}

test "closing a circle scores nothing, and its reasons say why" {
  tab = open_puzzle(4)
  lay(tab, 1, "B3")
  expect scores(tab) == "0-5"
  tab.click(square("B3"))
  expect tab.texts(css(".summary"))
    == ["Nothing grounds it. Its reasons go round in a circle through B3, C3, C2 and B2."]
  expect tab.count(css(".trail path")) == 4
}

test "checking again wipes the verdicts, and finds the same ones in a new order" {
  tab = open_puzzle(9)
  verdicts = tab.texts(css(".stamp"))
  var orders = Set<Text>()
  for _ in 0..2 {
    tab.click("Check again")
    expect tab.texts(css(".stamp")).all(word => word == "undecided")
    wait(10s)
    expect tab.texts(css(".stamp")) == verdicts
    expect tab.is_visible("A new order, and the same verdicts.")
    orders.add(tab.texts(css(".order"))[0])
  }

  expect orders.size == 2
}

test "a recheck shows truth spreading outward, so no card is decided before its reason" {
  tab = open_puzzle(4)
  row = ["A4", "A5", "B5", "C5", "D5", "E5"]
  tab.click("Check again")
  for reached in 1..=row.size {
    order = "In a shuffled order: {row[..reached].join(", ")}"
    expect becomes_true(1s, () => tab.is_visible(order))
    expect tab.count(css(".board .face[data-verdict=true]")) == reached - 1
  }
}

test "the page's move ends a recheck, so that its card isn't left without a verdict" {
  tab = open_tab("/")
  lay(tab, 1, "D3")
  tab.click("Check again")
  wait(10s)
  expect tab.texts(css(".stamp")) == ["true", "true"]
}

test "peeking shows each card's back, until a card is picked up" {
  tab = open_puzzle(6)
  tab.click("Peek at backs")
  expect tab.texts(square("B4", ".sentence")) == ["The card on my right is true"]
  expect tab.texts(css(".own .sentence")) == ["The card above is false"]
  tab.click(hand_card(1))
  expect tab.texts(square("B4", ".sentence")) == ["The card on my left is true"]
  expect tab.texts(css(".own .sentence, .back"))
    == ["The card above is true", "back: above is false"]
}

test "a turn can be played, and undone, from the keyboard" {
  tab = open_puzzle(3)
  tab.focus(square("A1"))
  for key in ["up", "2", "1", "right", "down"] { tab.press(key) }
  expect tab.texts(css(".square:has(.omen) .name")) == ["B1", "C2", "D2"]
  expect tab.texts(css(".phantom .sentence, .phantom .stamp"))
    == ["The card on my left is true", "false"]
  tab.press("enter")
  expect scores(tab) == "3-2"
  tab.press("ctrl+z")
  expect scores(tab) == "0-2"
}

test "each arrow key moves one square its own way" {
  (key, name) = each(("up", "C2"), ("right", "D3"), ("down", "C4"), ("left", "B3"))
  tab = open_tab("/")
  tab.focus(square("C3"))
  tab.press(key)
  expect tab.is_focused(square(name))
}

test "keys that are pressed while the rules are open don't reach the game" {
  tab = open_with_a_chain()
  tab.click("Rules")
  expect tab.is_visible("Back to the table")
  tab.press("ctrl+z")
  tab.press("escape")
  expect not tab.is_visible("Back to the table") and scores(tab) == "2-2"
}

test "a card's arrows point at the neighbors that it names, and its label gives its verdict" {
  tab = open_puzzle(3)
  expect tab.attribute(square("B1", ".accuse"), "transform") == "rotate(180) translate(-15 -51)"
  expect tab.attribute(square("C4", ".vouch"), "transform") == "rotate(90) translate(-15 -51)"
  expect tab.name_of(square("C4")) == "C4: Gold said “The card on my right is true”, which is true"
}

test "a card that says its neighbors disagree has other arrows than one that says they agree" {
  tab = open_puzzle(8)
  expect (tab.count(square("D5", ".contrast")), tab.count(square("D5", ".equate"))) == (2, 0)
  flip(tab, "D5")
  expect (tab.count(square("D5", ".contrast")), tab.count(square("D5", ".equate"))) == (0, 2)
}

test "each stone shows the fact that it is" {
  tab = open_tab("/")
  for (name, word) in [("D2", "true"), ("B4", "false"), ("D4", "true")] {
    expect tab.texts(square(name, ".stone[data-verdict={word}] b")) == [word]
    expect tab.name_of(square(name)) == "{name}: a fixed fact, {word}"
  }
}

test "no run of clicks and keys breaks the page" {
  set_time_limit(120s)
  tab = if each(true, false) { open_with_a_chain() } else { open_puzzle(9) }
  tab.run_random_steps(150)
}

test "the Gossip spends both flips at once, and your cards are then said to be safe" {
  tab = open_duel(Level.gossip)
  lay(tab, 1, "D3")
  wait(1.5s)
  expect tab.has_text(css(".headline"), "It has flipped D3!")
  wait(5s)
  for _ in 0..2 { play_a_round(tab) }
  expect tab.texts(css(".flips")) == ["0 flips left", "2 flips left"]
  expect tab.is_visible("The Gossip can't flip again, so your true cards are safe.")
}

test "the rules explain looking back, hints and reviews" {
  tab = open_tab("/")
  tab.click("Rules")
  expect tab.texts(css(".rules ul b"))
    == ["Look back", "Play from here", "A turn's worth", "Hint", "Review the game"]
}

test "the rules explain links" {
  tab = open_tab("/")
  tab.click("Rules")
  expect tab.texts(css(".rules .links b")) == ["Copy link", "Opening a link"]
}
