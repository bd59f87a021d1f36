// Looking back through a game.
import json
import random
import test_tabs { BrowserTab, css, open_tab, wait }
import ./helpers {
  NoLayout, flip, hand_card, headline, lay, lost_game, move_numbered, open_duel, open_game,
  open_puzzle, open_save, played_out, save_key, saved, scores, shouters, square,
}
import ./rules/progress { Progress }
import ./rules/puzzles { puzzles }
import ./rules/record { Record }
import ./rules/squares { square_name }
import ./state/scrolling { Ruler }

with test_tabs, Ruler = NoLayout {}

test "the lost game is what a first visit gives, and its moves are numbered" {
  tab = open_tab("/")
  for name in ["D3", "B3", "C4", "A1", "B1", "C3", "E1", "B2", "C1", "C2", "A5"] {
    lay(tab, 1, name)
    wait(20s)
  }

  expect tab.stored(:local, save_key) == json.encode(Progress { duel: lost_game })
  expect scores(tab) == "4-8"
  expect tab.texts(css(".ordinal")) == List.filled_by(24, at => "{24 - at}.")
}

test "clicking a move shows the table just after it, and the last move is the present" {
  tab = open_game(lost_game)
  save = tab.stored(:local, save_key)
  tab.click(move_numbered(15))
  expect headline(tab) == "Move 15 of 24. You laid B2: true."
  expect tab.texts(css("[aria-current=step] .ordinal, .latest")) == ["B2", "15."]
  expect scores(tab) == "6-6" and tab.texts(css(".flips")) == ["2 flips left", "2 flips left"]
  tab.click(square("B3"))
  expect tab.texts(css(".inspector h2")) == ["Why B3 is true"]
  expect tab.texts(css(".inspector li b")) == ["B3", "B4"]

  tab.click("Forward")
  expect headline(tab) == "Move 16 of 24. The Skeptic flipped B3: false."
  expect scores(tab) == "3-6" and tab.texts(css(".flips")) == ["1 flip left", "2 flips left"]
  expect shouters(tab) == []

  tab.click("Start")
  expect headline(tab) == "The start. No move has been made yet." and scores(tab) == "0-0"
  expect tab.count(css(".board .stone")) == 3 and tab.count(css(".laid, .slot:enabled")) == 0
  expect tab.texts(css(".own .sentence")) == [
    "The card above is true",
    "The card above is false",
    "The card on my right is false",
    "The card below is true",
  ]

  match each("return", "reload", "last move") {
    "return" => tab.click("Return to the game")
    "reload" => tab.reload()
    else => tab.click(move_numbered(24))
  }

  expect scores(tab) == "4-8" and headline(tab) == "The Skeptic wins, 8 to 4."
  expect tab.stored(:local, save_key) == save
}

test "the opponent's move joins the list while the start is shown" {
  tab = open_tab("/")
  lay(tab, 1, "D3")
  tab.click("Start")
  wait(10s)
  expect tab.texts(css(".history li")) == ["2. The Skeptic laid D1: true.", "1. You laid D3: true."]
  expect tab.count(css(".laid")) == 0
  tab.click("Return to the game")
  expect scores(tab) == "1-1"
}

test "the steps work by keyboard, stop at either end, and keep the focus there" {
  tab = open_game(lost_game.up_to(2))
  for (label, cards) in [("Back", [1, 0, 0]), ("Forward", [1, 2, 2])] {
    expect not tab.is_disabled(label)
    tab.focus(label)
    for count in cards {
      tab.press("enter")
      expect tab.count(css(".laid")) == count
    }

    expect tab.is_disabled(label) and tab.is_focused(label)
  }

  for (key, count) in [("f", 2), ("s", 0), ("b", 0), ("f", 1), ("r", 2), ("b", 1)] {
    tab.press(key)
    expect tab.count(css(".laid")) == count
  }
}

// The board, the hands, the scores, the flips and the weak spots.
fn table_of(tab: BrowserTab) -> List<Text> { tab.texts(css(".square, .seat, .weak-spots")) }

test "each past position is the one that was on the table then" {
  set_time_limit(120s)
  seed = each(1, 2)
  tab = open_duel(none, seed: u32(seed))
  var record = Record { setup: :duel(u32(seed), :blue, none) }, rng = random.new(seed)
  var tables = List<List<Text>>()
  while not record.game().is_over() {
    moves = record.game().moves()
    move = moves[rng.below(moves.size)]
    match move {
      :lay(slot, at) => lay(tab, slot + 1, square_name(at))
      :flip(at) => flip(tab, square_name(at))
    }

    wait(10s)
    record = record.after(move)
    tables.push(table_of(tab))
  }

  for at, seen in tables {
    tab.click(move_numbered(at + 1))
    expect table_of(tab) == seen and shouters(tab) == []
  }
}

test "nothing can be laid, flipped or undone while looking back" {
  tab = open_game(lost_game.up_to(6))
  save = tab.stored(:local, save_key)
  tab.click(hand_card(1))
  tab.click(move_numbered(4))
  expect tab.count(css(".slot:enabled")) == 0 and tab.is_disabled("Undo")
  for key in ["ctrl+z", "1"] { tab.press(key) }
  expect tab.count(css("[data-forecast], .slot[aria-pressed=true]")) == 0
  for name in ["A1", "D3"] { tab.click(square(name)) }
  expect tab.texts(css(".obstacle, .flip-offer button"))
    == ["You can't flip while you're looking back."]
  expect tab.stored(:local, save_key) == save
}

test "Peek at backs and Check again speak of the position that's shown" {
  tab = open_game(lost_game)
  tab.click(move_numbered(15))
  verdicts = tab.texts(css(".stamp"))
  tab.click("Peek at backs")
  expect tab.texts(square("B3", ".sentence")) == ["Above and below are both true"]
  tab.click("Check again")
  wait(20s)
  expect tab.texts(css(".stamp")) == verdicts and verdicts.size == 15
}

test "stepping forward ends a peek" {
  tab = open_game(lost_game)
  for target in [move_numbered(15), "Peek at backs"] { tab.click(target) }
  expect headline(tab) == "Move 15 of 24. These are the backs of the cards."
  tab.click("Forward")
  expect headline(tab) == "Move 16 of 24. The Skeptic flipped B3: false."
}

test "the opponent's answer leaves the view alone, whichever tab makes it, and isn't shouted" {
  first = open_game(lost_game.up_to(15))
  wait(0.5s)
  tab = if each(true, false) { first } else { open_tab("/") }
  tab.click(move_numbered(14))
  tab.click("Check again")
  for _ in 0..100 {
    wait(0.1s)
    expect shouters(tab) == []
  }

  expect headline(tab) == "Move 14 of 17. A new order, and the same verdicts."
  tab.press("escape")
  expect headline(tab) == "Move 14 of 17. The Skeptic laid A4: true."
}

test "looking back cuts a cascade short, and returning doesn't play it again" {
  tab = open_game(lost_game.up_to(4))
  flip(tab, "D3")
  expect shouters(tab) == ["D3"]
  for number in [4, 5] {
    tab.click(move_numbered(number))
    expect shouters(tab) == []
  }
}

test "a change of mode or a new game returns to the present" {
  tab = open_game(lost_game)
  tab.click(move_numbered(15))
  (targets, score) = each((["Puzzles", "Duel"], "4-8"), (["New game", "Deal"], "0-0"))
  for target in targets { tab.click(target) }
  expect scores(tab) == score
}

test "another tab returns the view to the present only by taking back as far as the shown move" {
  (tab, other) = (open_duel(none), open_tab("/"))
  for name in ["A1", "B1", "C1", "D1"] { lay(other, 1, name) }
  tab.click(move_numbered(2))
  undos = each(1, 2, 3)
  for _ in 0..undos { other.click("Undo") }

  // Making the same moves again doesn't bring the old view back.
  for name in ["A1", "B1", "C1", "D1"][4 - undos..] { lay(other, 1, name) }
  expect tab.count(css(".laid")) == if undos == 1 { 2 } else { 4 }
}

test "the view doesn't stay on a move that another tab has replaced unheard" {
  tab = open_game(lost_game.up_to(4))
  tab.click(move_numbered(1))
  replaced = Record { ..lost_game, moves: [:lay(0, 0), :lay(0, 1)] }
  tab.store(:local, save_key, json.encode(Progress { duel: replaced }))
  expect tab.texts(css(".square:has(.laid) .name")) == ["A1", "B1"]
}

test "a puzzle can be looked back through, and Start over returns to the present" {
  tab = open_puzzle(5)
  flip(tab, "B3")
  lay(tab, 1, "E4")
  tab.click(move_numbered(1))
  expect scores(tab) == "1-1" and tab.count(css(".slot")) == 1
  tab.click("Start over")
  expect scores(tab) == "1-6" and tab.count(css(".slot:enabled")) == 1
}

// What can be clicked without playing or starting a game.
fn ways_to_look() -> List<List<Text>> {
  [
    ["Duel"],
    ["Puzzles"],
    ["Puzzles", css(".brief [aria-pressed=true]")],
    [square("B2"), square("C3")],
    [hand_card(1)],
    ["Peek at backs"],
    ["Check again"],
    ["Start", "Forward", "Back", "Return to the game"],
    ["Start", "Play from here", "Cancel", "Return to the game"],
    ["Rules", "Back to the table"],
    ["Duel", "New game", "Cancel"],
  ]
}

test "no way of looking at a game loses a move or a solved puzzle" {
  set_time_limit(120s)
  (index, count) = (each(0..puzzles.size), each(1, 30))
  var rng = random.new(index), looks = ways_to_look()
  choices = List.filled_by(count, _ => u8(rng.below(256)))
  before = Progress {
    duel: played_out(:duel(7, :blue, none), choices),
    puzzle: played_out(:puzzle(index), choices),
    solved: [3, 0],
  }

  tab = open_save(json.encode(before))
  rng.shuffle(edit looks)
  for targets in looks {
    // A finished game has no hand.
    if targets == [hand_card(1)] and saved(tab).current().game().is_over() { continue }
    for target in targets { tab.click(target) }
    if rng.below(4) == 0 { tab.reload() } else { tab.press("escape") }
    expect Progress { ..saved(tab), mode: :duel } == before
  }
}
