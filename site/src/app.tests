// The first deal has true stones on D2 and D4, and a false one on B4. Blue opens, and holds "above
// is true", "above is false", "right is false" and "below is true".
import test_tabs { BrowserTab, becomes_true, css, open_tab, wait }
import ./helpers {
  NoLayout, flip, friends_link, hand_card, lay, open_duel, open_puzzle, open_with_a_chain,
  play_a_round, scores, shouters, square,
}
import ./rules/opponent { Level }

with test_tabs, Ruler = NoLayout {}

test "a held card shows the verdict that it would get on each empty square" {
  tab = open_tab("/")
  tab.click(hand_card(1))
  expect tab.texts(css(".square:has([data-forecast=true]) .name")) == ["D3", "D5"]
  expect tab.texts(css(".square:has([data-forecast=false]) .name")) == ["B5"]
  expect tab.count(css("[data-forecast=undecided]")) == 19
}

test "a card scores only where it's true" {
  (name, verdict, score) =
    each(("D3", "true", "1-0"), ("B5", "false", "0-0"), ("A1", "undecided", "0-0"))
  tab = open_tab("/")
  lay(tab, 1, name)
  expect tab.texts(square(name, ".sentence")) == ["The card above is true"]
  expect tab.texts(square(name, ".stamp")) == [verdict]
  expect scores(tab) == score
  expect tab.texts(css(".blue .tally"))
    == ["{Int(name == "B5")} false · {Int(name == "A1")} undecided"]
}

test "a card isn't laid on a stone, or after it's been put back" {
  tab = open_tab("/")
  tab.click(hand_card(1))
  tab.click(hand_card(1))
  tab.click(square("D3"))
  tab.click(hand_card(1))
  tab.press("escape")
  tab.click(square("D3"))
  lay(tab, 1, "D2")
  expect tab.count(css(".laid")) == 0
}

test "a second card isn't laid out of turn" {
  tab = open_tab("/")
  lay(tab, 1, "D3")
  lay(tab, 2, "B5")
  expect tab.count(css(".laid")) == 1
}

test "a card that's picked up on the opponent's turn is still held, and forecast, after its answer" {
  tab = open_tab("/")
  lay(tab, 1, "D3")
  held = css(".slot[aria-pressed=true] .sentence")
  tab.click(css(".own .sentence", text: "The card above is false"))
  expect tab.texts(held) == ["The card above is false"] and tab.count(css("[data-forecast]")) == 0
  wait(5s)
  expect tab.texts(css(".history li"))[0] == "2. The Skeptic laid D1: true."
  expect tab.texts(held) == ["The card above is false"]
  expect tab.texts(css(".square:has([data-forecast=true]) .name")) == ["B5"]
}

test "a whole game ends with a result that matches the true cards on the board" {
  tab = open_tab("/")
  for _ in 0..11 { play_a_round(tab) }
  blue = tab.count(css(".board .blue[data-verdict=true]"))
  gold = tab.count(css(".board .gold[data-verdict=true]"))
  expect tab.count(css(".laid")) == 22 and scores(tab) == "{blue}-{gold}"
  expect tab.texts(css(".headline strong")) == ["The Skeptic wins, {gold} to {blue}."]
}

test "clicking a verdict lists its chain of reasons, and draws it on the board" {
  tab = open_tab("/")
  lay(tab, 2, "B5")
  tab.click(square("B5"))
  expect tab.texts(css(".inspector h2")) == ["Why B5 is true"]
  expect tab.texts(css(".inspector .says")) == ["“The card above is false.”", "A fixed fact."]
  expect tab.texts(css(".because")) == ["B4 is false, so it's true.", "It's simply false."]
  expect tab.texts(css(".square:not(.faded) .name")) == ["B4", "B5"]
  expect tab.attribute(css(".trail path"), "d") == "M100 344 l0 12"

  tab.click(square("B5"))
  expect tab.count(css(".inspector, .trail, .faded")) == 0
}

test "an undecided card says what it's waiting for" {
  tab = open_tab("/")
  lay(tab, 1, "A2")
  tab.click(square("A2"))
  expect tab.texts(css(".summary")) == ["Nothing grounds it. Its reasons run out at A1."]
}

test "a flip does just what its preview said" {
  tab = open_with_a_chain()
  tab.click(square("A4"))
  expect tab.texts(css(".underside q")) == ["The card on my right is true"]
  expect tab.texts(css(".outcome")) == ["A4 and A5 would turn false."]
  expect tab.texts(css(".swing li")) == ["You 2 → 0", "The Skeptic 2 → 2"]
  tab.hover("Flip A4")
  expect tab.texts(css(".square:has(.omen[data-verdict=false]) .name")) == ["A4", "A5"]

  tab.click("Flip A4")
  expect scores(tab) == "0-2" and tab.count(css(".omen")) == 0
  expect tab.texts(square("A4", ".sentence")) == ["The card on my right is true"]
  expect tab.texts(css(".history li"))[0] == "5. You flipped A4: false. A5 turned false."
  expect tab.texts(css(".square:has(.shout) .name")) == ["A4", "A5"]
  expect tab.texts(css(".square:has(.lock) .name")) == ["A4"]
  expect tab.texts(css(".flips")) == ["2 flips left", "1 flip left"]
}

test "the line above the board shows your flip, until it has something else to say" {
  tab = open_with_a_chain()
  news = css(".headline [aria-live]:not(.sr-only)")
  expect tab.texts(news) == []
  flip(tab, "A4")
  expect tab.texts(news) == ["You flipped A4: false."]
  tab.click(each(hand_card(1), "Peek at backs", "Back", "Undo"))
  expect tab.texts(news) == []
}

test "the line above the board still shows a friend's flip after a reload, and nobody shouts" {
  tab = open_tab(friends_link)
  flip(tab, "B3")
  lines = css(".headline p:not(.sr-only)")
  expected: List<Text> = ["Gold flipped B3: false.", "Gold's turn. Pick a card from your hand."]
  expect tab.texts(lines) == expected and shouters(tab) == ["A3", "B3", "C3"]
  tab.reload()
  expect tab.texts(lines) == expected and shouters(tab) == []
}

test "a flip's preview goes when the pointer leaves its button" {
  tab = open_with_a_chain()
  tab.click(square("A4"))
  tab.hover("Flip A4")
  expect tab.count(css(".omen")) == 2
  tab.hover("Rules")
  expect tab.count(css(".omen")) == 0
}

fn obstacle_at(tab: BrowserTab, name: Str) -> List<Text> {
  tab.press("escape")
  tab.click(square(name))
  tab.texts(css(".obstacle, .flip-offer button"))
}

test "a flip that isn't allowed has a reason in place of its button" {
  tab = open_with_a_chain()
  flip(tab, "A4")
  expect obstacle_at(tab, "A4") == ["A card can't be flipped twice."]
  expect obstacle_at(tab, "A5") == ["You can only flip once in a turn."]
  lay(tab, 1, "A1")
  expect obstacle_at(tab, "A1") == ["You can only flip on your own turn."]
  wait(10s)
  flip(tab, "A5")
  expect obstacle_at(tab, "A1") == ["You have no flips left."]
}

test "weak spots are listed worst first, and each leads to its card" {
  tab = open_with_a_chain()
  expect tab.texts(css(".threat b")) == ["−2", "−1"]
  expect tab.texts(css(".threat span"))
    == ["Flipping A4 would discredit A4 and A5.", "Flipping A5 would discredit A5."]
  tab.click(css(".threat:first-of-type"))
  expect tab.texts(css(".outcome")) == ["A4 and A5 would turn false."]
}

test "Undo takes back a flip, and then a card together with the page's answer" {
  tab = open_with_a_chain()
  flip(tab, "A4")
  tab.click("Undo")
  expect scores(tab) == "2-2" and tab.texts(css(".blue .flips")) == ["2 flips left"]
  tab.click(square("A5"))
  tab.click("Undo")
  expect scores(tab) == "1-1" and tab.count(css(".inspector")) == 0
}

test "two friends take turns, and the page stays out of it" {
  tab = open_tab("/")
  tab.click("New game")
  tab.click(css(".rival b", text: "A friend"))
  tab.click("Deal")
  lay(tab, 1, "A1")
  wait(1m)
  expect tab.texts(css(".headline strong")) == ["Gold's turn."]
  lay(tab, 1, "E5")
  expect tab.texts(css(".history b")) == ["Gold", "Blue"]
}

test "each friend plays from their own hand, and has their own tally" {
  tab = open_duel(none)
  lay(tab, 1, "B5")
  expect tab.texts(css(".gold .own .sentence")) == [
    "The card below is true",
    "The card on my right is true",
    "A card above or below is false",
    "The cards beside me disagree",
  ]
  expect tab.count(css(".blue .slot:disabled")) == 4

  tab.click(hand_card(1))
  tab.hover(square("D1"))
  expect tab.texts(css(".phantom .gold .sentence")) == ["The card below is true"]
  tab.click(square("A1"))
  expect tab.texts(css(".blue .tally")) == ["1 false · 0 undecided"]
  expect tab.texts(css(".gold .tally")) == ["0 false · 1 undecided"]
}

test "between friends, Undo takes back just the last move, whoever made it" {
  tab = open_duel(none)
  lay(tab, 1, "D3")
  flip(tab, "D3")
  lay(tab, 1, "D1")
  for earlier in ["Gold Blue", "Blue", ""] {
    tab.click("Undo")
    expect tab.texts(css(".history b")).join(" ") == earlier
  }
}

test "a puzzle counts as solved only when it's won, and stays solved" {
  tab = open_puzzle(3)
  lay(tab, 1, "E4")
  expect tab.texts(css(".headline strong")) == ["Gold wins, 2 to 1."]
  expect tab.count(css(".solved")) == 0

  tab.click("Try again")
  lay(tab, 1, "B2")
  expect tab.texts(css(".headline strong")) == ["You win, 3 to 2."]
  expect tab.texts(css(".history li")) == ["1. You laid B2: false. C2, D2 and B1 turned true."]

  tab.click("Next puzzle")
  tab.reload()
  expect tab.texts(css(".solved")) == ["3"] and tab.is_visible("Mutual admiration")
}

test "clicking the open puzzle's number keeps its moves, and Start over doesn't" {
  tab = open_puzzle(9)
  flip(tab, "A2")
  expect scores(tab) == "5-8"
  tab.click("Puzzle 9")
  expect scores(tab) == "5-8" and tab.texts(css(".blue .flips")) == ["1 flip left"]
  tab.click(each("Undo", "Start over"))
  expect scores(tab) == "5-9" and tab.texts(css(".blue .flips")) == ["2 flips left"]
}

test "a finished puzzle stays finished when its number is clicked, but not after another's" {
  (name, number, score) = each(("B2", "Puzzle 3, solved", "3-2"), ("E4", "Puzzle 3", "1-2"))
  tab = open_puzzle(3)
  lay(tab, 1, name)
  tab.click(number)
  expect scores(tab) == score
  tab.click("Puzzle 4")
  tab.click(number)
  expect scores(tab) == "0-2"
}

test "closing a circle scores nothing, and its reasons say why" {
  tab = open_puzzle(4)
  lay(tab, 1, "B3")
  expect scores(tab) == "0-5"
  tab.click(square("B3"))
  expect tab.texts(css(".summary"))
    == ["Nothing grounds it. Its reasons go round in a circle through B3, C3, C2 and B2."]
  expect tab.count(css(".trail path")) == 4
}

test "a draw doesn't solve a puzzle" {
  tab = open_puzzle(5)
  flip(tab, "C3")
  lay(tab, 1, "A2")
  expect tab.texts(css(".headline strong")) == ["A draw, at 3 each."]
  expect tab.count(css(".solved")) == 0 and tab.is_visible("Try again")
}

test "winning the last puzzle leads back to the duel" {
  tab = open_puzzle(9)
  flip(tab, "A2")
  lay(tab, 1, "D4")
  flip(tab, "B4")
  for name in ["A1", "E4"] { lay(tab, 1, name) }
  expect tab.texts(css(".solved")) == ["9"]
  tab.click("Back to the duel")
  expect tab.texts(css(".seat h2")) == ["The Skeptic", "You"]
}

test "checking again wipes the verdicts, and finds the same ones in a new order" {
  tab = open_puzzle(9)
  verdicts = tab.texts(css(".stamp"))
  var orders = Set<Text>()
  for _ in 0..2 {
    tab.click("Check again")
    expect tab.texts(css(".stamp")).all(word => word == "undecided")
    wait(10s)
    expect tab.texts(css(".stamp")) == verdicts
    expect tab.is_visible("A new order, and the same verdicts.")
    orders.add(tab.texts(css(".order"))[0])
  }

  expect orders.size == 2
}

test "a recheck shows truth spreading outward, so no card is decided before its reason" {
  tab = open_puzzle(4)
  row = ["A4", "A5", "B5", "C5", "D5", "E5"]
  tab.click("Check again")
  for reached in 1..=row.size {
    order = "In a shuffled order: {row[..reached].join(", ")}"
    expect becomes_true(1s, () => tab.is_visible(order))
    expect tab.count(css(".board .face[data-verdict=true]")) == reached - 1
  }
}

test "the page's move ends a recheck, so that its card isn't left without a verdict" {
  tab = open_tab("/")
  lay(tab, 1, "D3")
  tab.click("Check again")
  wait(10s)
  expect tab.texts(css(".stamp")) == ["true", "true"]
}

test "peeking shows each card's back, until a card is picked up" {
  tab = open_puzzle(6)
  tab.click("Peek at backs")
  expect tab.texts(square("B4", ".sentence")) == ["The card on my right is true"]
  expect tab.texts(css(".own .sentence")) == ["The card above is false"]
  tab.click(hand_card(1))
  expect tab.texts(square("B4", ".sentence")) == ["The card on my left is true"]
  expect tab.texts(css(".own .sentence, .back"))
    == ["The card above is true", "back: above is false"]
}

test "a turn can be played, and undone, from the keyboard" {
  tab = open_puzzle(3)
  tab.focus(square("A1"))
  for key in ["up", "2", "1", "right", "down"] { tab.press(key) }
  expect tab.texts(css(".square:has(.omen) .name")) == ["B1", "C2", "D2"]
  expect tab.texts(css(".phantom .sentence, .phantom .stamp"))
    == ["The card on my left is true", "false"]
  tab.press("enter")
  expect scores(tab) == "3-2"
  tab.press("ctrl+z")
  expect scores(tab) == "0-2"
}

test "each arrow key moves one square its own way" {
  (key, name) = each(("up", "C2"), ("right", "D3"), ("down", "C4"), ("left", "B3"))
  tab = open_tab("/")
  tab.focus(square("C3"))
  tab.press(key)
  expect tab.is_focused(square(name))
}

test "keys that are pressed while the rules are open don't reach the game" {
  tab = open_with_a_chain()
  tab.click("Rules")
  expect tab.is_visible("Back to the table")
  tab.press("ctrl+z")
  tab.press("escape")
  expect not tab.is_visible("Back to the table") and scores(tab) == "2-2"
}

test "someone who has kept both flips is warned in their last two turns" {
  tab = open_tab("/")
  for turn in 1..=11 {
    expect tab.has_text(css(".headline"), "or lose it") == (turn >= 10)
    play_a_round(tab)
  }
}

test "in a puzzle, the warning comes once there are no more cards than flips" {
  tab = open_puzzle(8)
  expect not tab.has_text(css(".headline"), "or lose it")
  lay(tab, 1, "A5")
  expect tab.has_text(css(".headline"), "or lose it")
}

test "the page doesn't speak of green squares when there are none" {
  tab = open_puzzle(4)
  tab.click(hand_card(2))
  expect tab.has_text(css(".headline"), "Green ones score.")
  tab.click(hand_card(1))
  expect tab.has_text(css(".headline"), "That card isn't true anywhere yet.")
}

test "a card's arrows point at the neighbors that it names, and its label gives its verdict" {
  tab = open_puzzle(3)
  expect tab.attribute(square("B1", ".accuse"), "transform") == "rotate(180) translate(-15 -51)"
  expect tab.attribute(square("C4", ".vouch"), "transform") == "rotate(90) translate(-15 -51)"
  expect tab.name_of(square("C4")) == "C4: Gold said “The card on my right is true”, which is true"
}

test "a card that says its neighbors disagree has other arrows than one that says they agree" {
  tab = open_puzzle(8)
  expect (tab.count(square("D5", ".contrast")), tab.count(square("D5", ".equate"))) == (2, 0)
  flip(tab, "D5")
  expect (tab.count(square("D5", ".contrast")), tab.count(square("D5", ".equate"))) == (0, 2)
}

test "each stone shows the fact that it is" {
  tab = open_tab("/")
  for (name, word) in [("D2", "true"), ("B4", "false"), ("D4", "true")] {
    expect tab.texts(square(name, ".stone[data-verdict={word}] b")) == [word]
    expect tab.name_of(square(name)) == "{name}: a fixed fact, {word}"
  }
}

test "no run of clicks and keys breaks the page" {
  set_time_limit(120s)
  tab = if each(true, false) { open_with_a_chain() } else { open_puzzle(9) }
  tab.run_random_steps(150)
}

test "the Gossip spends both flips at once, and your cards are then said to be safe" {
  tab = open_duel(Level.gossip)
  lay(tab, 1, "D3")
  wait(1.5s)
  expect tab.has_text(css(".headline"), "It has flipped D3!")
  wait(5s)
  for _ in 0..2 { play_a_round(tab) }
  expect tab.texts(css(".flips")) == ["0 flips left", "2 flips left"]
  expect tab.is_visible("The Gossip can't flip again, so your true cards are safe.")
}

test "the rules explain looking back, hints and reviews" {
  tab = open_tab("/")
  tab.click("Rules")
  expect tab.texts(css(".rules ul b"))
    == ["Look back", "Play from here", "A turn's worth", "Hint", "Review the game"]
}

test "the rules explain links" {
  tab = open_tab("/")
  tab.click("Rules")
  expect tab.texts(css(".rules .links b")) == ["Copy link", "Opening a link"]
}
