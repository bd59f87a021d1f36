// When a cascade plays, and how a square is read out. A page test skips all animations, so
// test/shouts.py checks how a cascade looks.
import test_tabs { BrowserTab, becomes_true, css, open_tab, wait }
import ../helpers {
  NoLayout, flip, friends_game, hand_card, lay, lost_game, move_numbered, open_duel, open_game,
  open_puzzle, shouters, square,
}
import ../rules/opponent { Level }
import ../state/scrolling { Ruler }

with test_tabs, Ruler = NoLayout {}

// In puzzle 5, flipping B3 turns these from true to false, and E3 from false to true.
const liars: List<Text> = ["B3", "C3", "D3", "B4", "D4", "B5"]

// The cards whose verdicts are held back.
fn delayed(tab: BrowserTab) -> List<Text> {
  tab.texts(css(`.square:has(.laid:not([style*="--wait: 0ms"])) .name`))
}

test "a cascade reaches its cards one by one, and lasts until the last has shouted" {
  tab = open_puzzle(5)
  flip(tab, "B3")
  for place, name in ["B3", "C3", "D3", "E3", "B4", "D4", "B5"] {
    expect tab.attribute(square(name, ".laid"), "style") == "--wait: {260 * place}ms;"
  }

  wait(260ms * 6 + 1.8s)
  expect shouters(tab) == liars
}

test "a cascade isn't played again by Undo, a reload or a change of mode, but is by its move" {
  tab = open_puzzle(5)
  flip(tab, "B3")
  expect shouters(tab) == liars and delayed(tab) == ["C3", "D3", "E3", "B4", "D4", "B5"]
  match each("undo", "reload", "change mode") {
    "undo" => {
      lay(tab, 1, "E5")
      tab.click("Undo")
    }
    "reload" => tab.reload()
    else => for mode in ["Duel", "Puzzles"] { tab.click(mode) }
  }

  expect shouters(tab) == [] and delayed(tab) == []
  for name in liars { expect tab.texts(square(name, ".stamp")) == ["false"] }
  tab.click("Undo")
  expect shouters(tab) == []
  flip(tab, "B3")
  expect shouters(tab) == liars
}

fn cards_that_are(tab: BrowserTab, verdict: Str) -> List<Text> {
  tab.texts(css(".square:has(.laid [data-verdict={verdict}]) .name"))
}

// Ways to have the board drawn again, or looked at again, with no new move behind it.
type Redraw = undo_a_card | reload | change_mode | peek | check_again | come_back_later

fn redraw(tab: BrowserTab, way: Redraw) {
  match way {
    :undo_a_card => {
      lay(tab, 1, tab.texts(css(".square:has(.vacancy) .name"))[0])
      tab.click("Undo")
    }
    :reload => tab.reload()
    :change_mode => for mode in ["Duel", "Puzzles"] { tab.click(mode) }
    :peek => for _ in 0..2 { tab.click("Peek at backs") }
    :check_again => {
      tab.click("Check again")
      expect shouters(tab) == []
      tab.press("escape")
    }
    :come_back_later => {
      // A browser doesn't start a hidden tab's animations until it's shown.
      tab.hide()
      wait(10s)
      tab.show()
    }
  }
}

test "just the cards that a flip turns from true to false shout, and only that once" {
  set_time_limit(120s)
  tab = open_puzzle(each(5, 6, 8, 9))
  were_true = cards_that_are(tab, "true")
  for at, name in tab.texts(css(".square:has(.laid) .name")) {
    flip(tab, name)
    expect shouters(tab) == cards_that_are(tab, "false").filter(card => were_true.has(card))
    redraw(tab, Redraw.all[at % Redraw.all.size])
    expect shouters(tab) == [] and delayed(tab) == []

    // This turns some cards from true to false too, but it isn't a move.
    tab.click(if at % 2 == 0 { "Undo" } else { "Start over" })
    expect shouters(tab) == [] and delayed(tab) == []
  }
}

test "the opponent's flip is shouted in every tab, whichever of them makes it" {
  (first, second) = (open_duel(Level.gossip), open_tab("/"))
  lay(first, 1, "D3")
  expect becomes_true(5s, () => first.count(css(".lock")) == 1)
  expect shouters(first) == ["D3"] and shouters(second) == ["D3"]
}

test "another tab's move is shouted, but not its Undo or its change of mode" {
  (first, second) = (open_puzzle(5), open_tab("/"))
  flip(first, "B3")
  expect shouters(second) == liars
  redraw(first, each(Redraw.undo_a_card, Redraw.change_mode))
  expect shouters(second) == [] and delayed(second) == []
}

test "a cascade goes on while a card is picked up or asked about" {
  tab = open_puzzle(5)
  flip(tab, "B3")
  for target in ["Puzzle 5", "Puzzles", square("B5"), hand_card(1)] {
    tab.click(target)
    expect shouters(tab) == liars
  }
}

test "another tab's move ends a peek, and is still shouted" {
  (first, second) = (open_puzzle(5), open_tab("/"))
  second.click("Peek at backs")
  flip(first, "B3")
  expect shouters(second) == liars and second.attribute("Peek at backs", "aria-pressed") == "false"
}

test "during a peek a screen reader is given each card's back, with no verdict" {
  tab = open_game(lost_game.up_to(19))
  tab.click("Peek at backs")
  expect ["E3", "B3", "D2", "C2"].map(name => tab.name_of(square(name))) == [
    "E3: The Skeptic's card, with “The card on my right is true” on its back",
    "B3: Your card, with “A card above or below is false” on its back",
    "D2: a fixed fact, true",
    "C2: empty",
  ]

  tab.click("Peek at backs")
  expect tab.name_of(square("E3"))
    == "E3: The Skeptic said “The card on my left is true”, which is true"
}

// Each card's name has to have just the owner, the words and any verdict that are drawn on it.
fn expect_read_as_drawn(tab: BrowserTab) {
  for player in ["blue", "gold"] {
    owner = tab.texts(css(".seat.{player} h2"))[0]
    cards = ".square:has(.laid .{player})"
    (names, sentences) = (tab.texts(css("{cards} .name")), tab.texts(css("{cards} .sentence")))
    stamps = tab.texts(css("{cards} .stamp"))
    expect not names.is_empty()
    for at, name in names {
      expect tab.name_of(square(name))
        == if stamps.is_empty() {
          whose = if owner == "You" { "Your" } else { "{owner}'s" }
          "{name}: {whose} card, with “{sentences[at]}” on its back"
        } else {
          "{name}: {owner} said “{sentences[at]}”, which is {stamps[at]}"
        }
    }
  }
}

test "however the board is looked at, each card is read just as it's drawn" {
  set_time_limit(120s)
  tab = match each("opponent", "friends", "past", "puzzle") {
    "opponent" => open_game(lost_game.up_to(19))
    "friends" => open_game(friends_game.up_to(17))
    "past" => {
      past = open_game(lost_game)
      past.click(move_numbered(15))
      past
    }
    else => open_puzzle(9)
  }

  for target in ["Check again", "Peek at backs", square("B3"), "Close the reasons"] {
    tab.click(target)
    for time in [1s, 10s] {
      expect_read_as_drawn(tab)
      wait(time)
    }

    expect_read_as_drawn(tab)
  }
}
