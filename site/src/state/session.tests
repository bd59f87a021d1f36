import json
import random
import test_tabs { css, open_blank_tab, open_tab, wait }
import ../helpers {
  NoLayout, hand_card, lay, open_duel, open_save, play_a_round, played_out, save_key, saved, scores,
  square, unreadable_parts,
}
import ../rules/opponent { choose }
import ../rules/progress { Part, Progress }
import ../rules/puzzles { puzzles }
import ./scrolling { Ruler }

with test_tabs, Ruler = NoLayout {}

// Whether `level` would have made each of Gold's moves.
fn plays_like(duel: Record, level: Level) -> Bool {
  var past = Record { setup: duel.setup }
  for move in duel.moves {
    position = past.game()
    seed = past.moves.sum(earlier => earlier.square())
    if position.player == :gold and choose(position, level, seed).move != move { return false }
    past = past.after(move)
  }

  true
}

test "the opponent that's picked in the dialog is the one that's dealt in" {
  (title, rival) = each(
    ("The Gossip", some(Level.gossip)),
    ("The Skeptic", some(Level.skeptic)),
    ("The Inquisitor", some(Level.inquisitor)),
    ("A friend", none),
  )
  tab = open_tab("/")
  tab.click("New game")
  tab.click(css(".rival b", text: title))
  tab.click("Deal")
  first = saved(tab).duel.setup
  expect first is :duel(_, :blue, dealt) and dealt == rival

  // A rematch is a new deal against the same opponent.
  tab.click("New game")
  tab.click("Deal")
  second = saved(tab).duel.setup
  expect second != first and second.rival() == rival
}

test "the page makes the moves of the chosen opponent, where neither of the others would" {
  set_time_limit(120s)
  chosen = each(Level.gossip, Level.skeptic, Level.inquisitor)

  // The first deal wouldn't do, since the Skeptic and the Inquisitor happen to play it alike.
  tab = open_duel(chosen, seed: 7)
  for _ in 0..11 { play_a_round(tab) }
  duel = saved(tab).duel
  expect Level.all.filter(level => plays_like(duel, level)) == [chosen]
}

test "a tab that has missed another's new game catches up, and doesn't save over it" {
  act = each("lay", "undo", "let the page answer")
  tab = open_duel(if act == "lay" { none } else { Level.skeptic })
  lay(tab, 1, "D3")

  newer = Record { setup: :duel(7, :gold, none), moves: [:lay(0, 0), :lay(0, 4), :lay(0, 24)] }
  tab.store(:local, save_key, json.encode(Progress { duel: newer }), is_heard: false)
  match act {
    "lay" => lay(tab, 1, "D1")
    "undo" => tab.click("Undo")
    else => wait(1m)
  }

  expect saved(tab).duel == newer
  expect tab.texts(css(".square:has(.laid) .name")) == ["A1", "E1", "E5"]
}

test "a saved puzzle that no longer replays doesn't cost the duel, or the solved puzzles" {
  tab = open_blank_tab()
  duel = `{"setup":{"duel":[5,"blue","skeptic"]},"moves":[{"lay":[0,13]},{"lay":[0,3]}]}`
  card_on_a_stone = `{"setup":{"puzzle":0},"moves":[{"lay":[0,7]}]}`
  tab.store(
    :local,
    save_key,
    `{"duel":` + duel + `,"puzzle":` + card_on_a_stone + `,"solved":[1,2]}`,
  )
  tab.visit("/")
  expect scores(tab) == "1-1"
  tab.click("Puzzles")
  tab.reload()
  expect tab.texts(css(".solved")) == ["2", "3"] and tab.is_disabled("Undo")
}

test "whichever parts of a save can't be read, only those start afresh" (
  is_spoiled: [Bool; 4],
  choices: [u8; 4],
) {
  duel = Record { setup: :duel(7, :gold, none), moves: [:lay(0, 0), :flip(0)] }
  puzzle = Record { setup: :puzzle(8), moves: [:lay(1, 0)] }
  parts = [
    ("mode", json.encode(Mode.puzzles)),
    ("duel", json.encode(duel)),
    ("puzzle", json.encode(puzzle)),
    ("solved", "[3,0]"),
  ]

  var members = List<Text>()
  for at, (name, good) in parts {
    bad = unreadable_parts[choices[at] % unreadable_parts.size]
    members.push("\"{name}\":{if is_spoiled[at] { bad } else { good }}")
  }

  tab = open_blank_tab()
  tab.store(:local, save_key, "\{{members.join(",")}}")
  tab.visit("/")
  expect tab.is_visible("New game") == is_spoiled[0]

  // Changing the mode saves all that the page has kept.
  for mode in ["Duel", "Puzzles"] { tab.click(mode) }
  fresh = Progress {}
  expect saved(tab) == Progress {
    mode: :puzzles,
    duel: if is_spoiled[1] { fresh.duel } else { duel },
    puzzle: if is_spoiled[2] { fresh.puzzle } else { puzzle },
    solved: if is_spoiled[3] { [] } else { [3, 0] },
    lost: Part.all.filter(part => is_spoiled[Int(part) + 1]),
  }
}

// What can be clicked without playing or starting a game.
fn ways_to_look() -> List<List<Text>> {
  [
    ["Duel"],
    ["Puzzles"],
    ["Puzzles", css(".brief [aria-pressed=true]")],
    [square("B2"), square("C3")],
    [hand_card(1)],
    ["Peek at backs"],
    ["Check again"],
    ["Start", "Forward", "Back", "Return to the game"],
    ["Start", "Play from here", "Cancel", "Return to the game"],
    ["Rules", "Back to the table"],
    ["Duel", "New game", "Cancel"],
  ]
}

test "no way of looking at a game loses a move or a solved puzzle" {
  set_time_limit(120s)
  (index, count) = (each(0..puzzles.size), each(1, 30))
  var rng = random.new(index), looks = ways_to_look()
  choices = List.filled_by(count, _ => u8(rng.below(256)))
  before = Progress {
    duel: played_out(:duel(7, :blue, none), choices),
    puzzle: played_out(:puzzle(index), choices),
    solved: [3, 0],
  }

  tab = open_save(json.encode(before))
  rng.shuffle(edit looks)
  for targets in looks {
    // A finished game has no hand.
    if targets == [hand_card(1)] and saved(tab).current().game().is_over() { continue }
    for target in targets { tab.click(target) }
    if rng.below(4) == 0 { tab.reload() } else { tab.press("escape") }
    expect Progress { ..saved(tab), mode: :duel } == before
  }
}
