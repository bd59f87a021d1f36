// Flipping a card, and what the page says before and after.
import test_tabs { BrowserTab, css, open_tab, wait }
import ./helpers {
  NoLayout, flip, friends_link, hand_card, lay, open_puzzle, open_with_a_chain, play_a_round,
  scores, shouters, square,
}
import ./state/scrolling { Ruler }

with test_tabs, Ruler = NoLayout {}

test "a flip does just what its preview said" {
  tab = open_with_a_chain()
  tab.click(square("A4"))
  expect tab.texts(css(".underside q")) == ["The card on my right is true"]
  expect tab.texts(css(".outcome")) == ["A4 and A5 would turn false."]
  expect tab.texts(css(".swing li")) == ["You 2 → 0", "The Skeptic 2 → 2"]
  tab.hover("Flip A4")
  expect tab.texts(css(".square:has(.omen[data-verdict=false]) .name")) == ["A4", "A5"]

  tab.click("Flip A4")
  expect scores(tab) == "0-2" and tab.count(css(".omen")) == 0
  expect tab.texts(square("A4", ".sentence")) == ["The card on my right is true"]
  expect tab.texts(css(".history li"))[0] == "5. You flipped A4: false. A5 turned false."
  expect tab.texts(css(".square:has(.shout) .name")) == ["A4", "A5"]
  expect tab.texts(css(".square:has(.lock) .name")) == ["A4"]
  expect tab.texts(css(".flips")) == ["2 flips left", "1 flip left"]
}

test "a flip's preview goes when the pointer leaves its button" {
  tab = open_with_a_chain()
  tab.click(square("A4"))
  tab.hover("Flip A4")
  expect tab.count(css(".omen")) == 2
  tab.hover("Rules")
  expect tab.count(css(".omen")) == 0
}

fn obstacle_at(tab: BrowserTab, name: Str) -> List<Text> {
  tab.press("escape")
  tab.click(square(name))
  tab.texts(css(".obstacle, .flip-offer button"))
}

test "a flip that isn't allowed has a reason in place of its button" {
  tab = open_with_a_chain()
  flip(tab, "A4")
  expect obstacle_at(tab, "A4") == ["A card can't be flipped twice."]
  expect obstacle_at(tab, "A5") == ["You can only flip once in a turn."]
  lay(tab, 1, "A1")
  expect obstacle_at(tab, "A1") == ["You can only flip on your own turn."]
  wait(10s)
  flip(tab, "A5")
  expect obstacle_at(tab, "A1") == ["You have no flips left."]
}

test "the line above the board shows your flip, until it has something else to say" {
  tab = open_with_a_chain()
  news = css(".headline [aria-live]:not(.sr-only)")
  expect tab.texts(news) == []
  flip(tab, "A4")
  expect tab.texts(news) == ["You flipped A4: false."]
  tab.click(each(hand_card(1), "Peek at backs", "Back", "Undo"))
  expect tab.texts(news) == []
}

test "the line above the board still shows a friend's flip after a reload, and nobody shouts" {
  tab = open_tab(friends_link)
  flip(tab, "B3")
  lines = css(".headline p:not(.sr-only)")
  expected: List<Text> = ["Gold flipped B3: false.", "Gold's turn. Pick a card from your hand."]
  expect tab.texts(lines) == expected and shouters(tab) == ["A3", "B3", "C3"]
  tab.reload()
  expect tab.texts(lines) == expected and shouters(tab) == []
}

test "someone who has kept both flips is warned in their last two turns" {
  tab = open_tab("/")
  for turn in 1..=11 {
    expect tab.has_text(css(".headline"), "or lose it") == (turn >= 10)
    play_a_round(tab)
  }
}

test "in a puzzle, the warning comes once there are no more cards than flips" {
  tab = open_puzzle(8)
  expect not tab.has_text(css(".headline"), "or lose it")
  lay(tab, 1, "A5")
  expect tab.has_text(css(".headline"), "or lose it")
}
