// Saves that can't be read: what's kept, what starts afresh, and the notice that says so.
import json
import test_tabs { BrowserTab, css, open_tab, wait }
import ./helpers {
  NoLayout, flip, hand_card, lay, notices, open_save, save_key, saved, scores, square,
}
import ./rules/progress { Mode, Part, Progress }
import ./rules/record { Record }
import ./state/scrolling { Ruler }

with test_tabs, Ruler = NoLayout {}

// What a change to the game, a newer version of the page or plain damage might leave in a save.
const unreadable_parts: List<Text> = [
  `{"setup":{"puzzle":0},"moves":[{"flip":0}]}`,
  `{"setup":{"puzzle":99},"moves":[]}`,
  `{"setup":{"duel":[5,"blue","oracle"]},"moves":[]}`,
  `"chess"`,
  `["one"]`,
  `7`,
  `null`,
]

// The duel's one move is onto a stone.
const bad_duel =
  `{"duel":{"setup":{"duel":[5,"blue","skeptic"]},"moves":[{"lay":[0,8]}]},"solved":[0,1]}`

const duel_notice = "Your saved duel couldn't be read, so it has started afresh."
const whole_notice = "Your saved duel, puzzle and list of solved puzzles couldn't be read, so they have started afresh."

test "a save that can't be read gives a fresh game" {
  tab = open_save(each(`{"duel":`, `{"mode":"chess"}`))
  lay(tab, 1, "D3")
  expect scores(tab) == "1-0"
}

test "a saved puzzle that no longer replays doesn't cost the duel, or the solved puzzles" {
  duel = `{"setup":{"duel":[5,"blue","skeptic"]},"moves":[{"lay":[0,13]},{"lay":[0,3]}]}`
  card_on_a_stone = `{"setup":{"puzzle":0},"moves":[{"lay":[0,7]}]}`
  tab = open_save(`{"duel":` + duel + `,"puzzle":` + card_on_a_stone + `,"solved":[1,2]}`)
  expect scores(tab) == "1-1"
  tab.click("Puzzles")
  tab.reload()
  expect tab.texts(css(".solved")) == ["2", "3"] and tab.is_disabled("Undo")
}

test "whichever parts of a save can't be read, only those start afresh" (
  is_spoiled: [Bool; 4],
  choices: [u8; 4],
) {
  duel = Record { setup: :duel(7, :gold, none), moves: [:lay(0, 0), :flip(0)] }
  puzzle = Record { setup: :puzzle(8), moves: [:lay(1, 0)] }
  parts = [
    ("mode", json.encode(Mode.puzzles)),
    ("duel", json.encode(duel)),
    ("puzzle", json.encode(puzzle)),
    ("solved", "[3,0]"),
  ]

  var members = List<Text>()
  for at, (name, good) in parts {
    bad = unreadable_parts[choices[at] % unreadable_parts.size]
    members.push("\"{name}\":{if is_spoiled[at] { bad } else { good }}")
  }

  tab = open_save("\{{members.join(",")}}")
  expect tab.is_visible("New game") == is_spoiled[0]

  // Changing the mode saves all that the page has kept.
  for mode in ["Duel", "Puzzles"] { tab.click(mode) }
  fresh = Progress {}
  expect saved(tab) == Progress {
    mode: :puzzles,
    duel: if is_spoiled[1] { fresh.duel } else { duel },
    puzzle: if is_spoiled[2] { fresh.puzzle } else { puzzle },
    solved: if is_spoiled[3] { [] } else { [3, 0] },
    lost: Part.all.filter(part => is_spoiled[Int(part) + 1]),
  }
}

test "a duel that can't be read is named until a card is laid, and the solved puzzles are kept" {
  tab = open_save(bad_duel)
  expect notices(tab) == [duel_notice] and tab.count(css(".laid")) == 0
  tab.click("Puzzles")
  expect notices(tab) == [duel_notice] and tab.texts(css(".solved")) == ["1", "2"]
  tab.click("Duel")
  lay(tab, 1, "D3")
  expect notices(tab) == []
  tab.reload()
  expect notices(tab) == [] and scores(tab) == "1-0"
}

test "if nothing in a save can be read, all three parts are named" {
  tab = open_save(each("not a save", `{"duel":`, "", "null", "[]"))
  expect notices(tab) == [whole_notice]
}

test "a part that was lost before is named with one that's lost now" {
  tab = open_save(`{"duel":7,"lost":["solved"]}`)
  expect notices(tab)
    == ["Your saved duel and list of solved puzzles couldn't be read, so they have started afresh."]
}

test "damage to the list of lost parts gives no notice, and loses nothing" {
  tab = open_save(`{"lost":7,"solved":[2]}`)
  expect notices(tab) == []
  tab.click("Puzzles")
  expect tab.texts(css(".solved")) == ["3"]
}

test "a first visit gets no notice, even if nothing can be saved" {
  tab = open_tab("/")
  tab.set_storage_full(each(false, true))
  expect notices(tab) == []
  tab.click("Puzzles")
  tab.reload()
  expect notices(tab) == []
}

// Each part of a save, with what the notice calls it, what it starts as, and what play makes of it.
table Member | title: Str?              | unplayed: Str                             | played: Str {
  mode       | none                     | `"duel"`                                  | `"puzzles"`
  duel       | "duel"                   | `{"setup":{"duel":[5,"blue","skeptic"]}}` | `{"setup":{"duel":[7,"gold",null]}}`
  puzzle     | "puzzle"                 | `{"setup":{"puzzle":0}}`                  | `{"setup":{"puzzle":8},"moves":[{"lay":[1,0]}]}`
  solved     | "list of solved puzzles" | `[]`                                      | `[3,0]`
}

type Condition = missing | unplayed | played | spoiled(u8)

test "the notice names just the parts that are there and can't be read" (
  conditions: [Condition; 4],
) {
  var members = List<Text>(), lost = List<Text>()
  for at, member in Member.all {
    text: Text = match conditions[at] {
      :missing => continue
      :unplayed => member.unplayed
      :played => member.played
      :spoiled(choice) => unreadable_parts[choice % unreadable_parts.size]
    }

    members.push("\"{member.name}\":{text}")
    if conditions[at] is :spoiled(_) and member.title is some(title) { lost.push(title) }
  }

  expected: List<Text> = match lost {
    [] => []
    [one] => ["Your saved {one} couldn't be read, so it has started afresh."]
    [one, two] => ["Your saved {one} and {two} couldn't be read, so they have started afresh."]
    else => [whole_notice]
  }

  expect notices(open_save("\{{members.join(",")}}")) == expected
}

const puzzle_notice = "Your saved puzzle couldn't be read, so it has started afresh."

// Blue has laid D3, and the Skeptic has yet to answer.
fn open_with_a_lost_puzzle() -> BrowserTab {
  duel = `{"setup":{"duel":[5,"blue","skeptic"]},"moves":[{"lay":[0,13]}]}`
  open_save(`{"duel":` + duel + `,"puzzle":7,"solved":[2]}`)
}

test "the notice outlasts the opponent's move, a reload, and all else that isn't the person's move" {
  tab = open_with_a_lost_puzzle()
  wait(5s)
  expect scores(tab) == "1-1"
  clicks = [
    square("D3"), hand_card(1), "Undo", "New game", "Deal", "Puzzles", "Puzzle 2", "Start over",
  ]
  for target in clicks {
    expect notices(tab) == [puzzle_notice]
    tab.click(target)
  }

  tab.press("escape")
  tab.reload()
  expect notices(tab) == [puzzle_notice]
}

test "closing the notice or making any move ends it for good, in every tab, and loses nothing" {
  (first, second) = (open_with_a_lost_puzzle(), open_tab("/"))
  wait(5s)
  expect notices(second) == [puzzle_notice]
  match each("close", "flip", "lay in a puzzle") {
    "close" => first.click("Close the notice")
    "flip" => flip(first, "D3")
    else => {
      first.click("Puzzles")
      lay(first, 1, "A1")
    }
  }

  expect notices(first) == [] and notices(second) == []
  second.reload()
  second.click("Puzzles")
  expect notices(second) == [] and second.texts(css(".solved")) == ["3"]
  second.click("Duel")
  expect second.count(css(".laid")) == 2
}

test "closing the notice in a tab that has missed another's moves doesn't save over them" {
  tab = open_save(bad_duel)
  newer = `{"duel":{"setup":{"duel":[5,"blue",null]},"moves":[{"lay":[0,13]}]},"solved":[0,1,2]}`
  tab.store(:local, save_key, newer, is_heard: false)
  tab.click("Close the notice")
  tab.reload()
  expect scores(tab) == "1-0"
  tab.click("Puzzles")
  expect tab.texts(css(".solved")) == ["1", "2", "3"]
}

test "the notice can be closed in a browser that can't save" {
  tab = open_save(each(bad_duel, "not a save"))
  tab.set_storage_full(true)
  tab.click("Close the notice")
  expect notices(tab) == []
}
