import test_tabs { css, open_tab, wait }
import ../helpers { NoLayout, hand_card, lay, open_duel, play_a_round, saved, scores }
import ../rules/opponent { Level, choose }
import ../rules/record { Record }
import ./scrolling { Ruler }

with test_tabs, Ruler = NoLayout {}

test "the page answers once, even if it's reloaded while it thinks" {
  tab = open_tab("/")
  lay(tab, 1, "D3")
  expect tab.texts(css(".headline strong")) == ["The Skeptic's turn."]
  tab.reload()
  wait(1m)
  expect tab.texts(css(".headline strong")) == ["Your turn."]
  expect scores(tab) == "1-1"
  expect tab.texts(css(".history li"))[1..] == ["1. You laid D3: true."]
}

test "two tabs that both think about a move make it only once" {
  (first, second) = (open_tab("/"), open_tab("/"))
  second.click(hand_card(1))
  lay(first, 1, "D3")
  wait(1m)
  expect first.count(css(".laid")) == 2
  expect second.texts(css(".history li")) == first.texts(css(".history li"))

  // The card that the second tab was holding has gone, so it mustn't now hold another.
  expect second.attribute(hand_card(1), "aria-pressed") == "false"
}

test "the page doesn't answer a move that was undone, or one from the last game" {
  tab = open_tab("/")
  lay(tab, 1, "D3")

  // By the later time it has chosen its answer, but hasn't made it.
  wait(each(0s, 1.1s))
  expect tab.count(css(".laid")) == 1
  if each(true, false) {
    tab.click("Undo")
  } else {
    tab.click("New game")
    tab.click("Deal")
  }

  wait(1m)
  expect tab.count(css(".laid")) == 0 and tab.is_disabled("Undo")
}

test "a duel waits while a puzzle is open, even in the middle of the page's turn" {
  tab = open_tab("/")
  lay(tab, 1, "D3")
  tab.click(hand_card(4))
  tab.click("Puzzles")
  wait(1m)
  expect scores(tab) == "0-1" and tab.count(css("[data-forecast]")) == 0
  tab.click("Duel")
  expect scores(tab) == "1-0"
  wait(5s)
  expect scores(tab) == "1-1"
}

// Whether `level` would have made each of Gold's moves.
fn plays_like(duel: Record, level: Level) -> Bool {
  var past = Record { setup: duel.setup }
  for move in duel.moves {
    position = past.game()
    seed = past.moves.sum(earlier => earlier.square())
    if position.player == :gold and choose(position, level, seed).move != move { return false }
    past = past.after(move)
  }

  true
}

test "the page makes the moves of the chosen opponent, where neither of the others would" {
  set_time_limit(120s)
  chosen = each(Level.gossip, Level.skeptic, Level.inquisitor)

  // The first deal wouldn't do, since the Skeptic and the Inquisitor happen to play it alike.
  tab = open_duel(chosen, seed: 7)
  for _ in 0..11 { play_a_round(tab) }
  duel = saved(tab).duel
  expect Level.all.filter(level => plays_like(duel, level)) == [chosen]
}
