// Opening a link to a duel.
import json
import test_tabs { BrowserTab, becomes_true, css, open_tab, wait }
import ./helpers {
  NoLayout, address_of, advice, flip, friends_game, friends_link, hand_card, headline, lay,
  lost_game, marks, move_count, move_numbered, notices, open_game, open_save, play_from_here,
  played_out, review, save_key, saved, scores, shouters, square,
}
import ./rules/progress { Mode, Progress }
import ./rules/record { Record }
import ./state/scrolling { Ruler }

with test_tabs, Ruler = NoLayout {}

const link_notice = "That link couldn't be read. It may have been cut short."
const puzzle_notice = "Your saved puzzle couldn't be read, so it has started afresh."

fn open_link(duel: Record) -> BrowserTab { open_tab(address_of(duel), browser: "friend") }

// Blue's and then Gold's.
fn flips_left(tab: BrowserTab) -> List<Text> { tab.texts(css(".flips")).reversed() }

test "a link opens its position as the present, in silence" {
  tab = open_link(lost_game.up_to(19))
  expect move_count(tab) == 19 and scores(tab) == "3-7" and headline(tab).starts_with("Your turn.")
  expect tab.texts(css(".seat h2")) == ["The Skeptic", "You"]
  expect flips_left(tab) == ["2 flips left", "1 flip left"]
  expect shouters(tab) == [] and tab.is_disabled("Forward") and notices(tab) == []
  tab.click("Hint")
  expect advice(tab)
    == ["The advice is to flip E3 and lay “The card on my right is true” on A5, which is worth −3."]
}

test "a link's duel can be played to its end, and reviewed from its start" {
  set_time_limit(120s)
  tab = open_link(lost_game.up_to(19))
  for name in ["C2", "A5"] {
    lay(tab, 1, name)
    wait(20s)
  }

  expect scores(tab) == "4-8" and move_count(tab) == 24 and saved(tab).duel == lost_game
  review(tab)
  expect marks(tab).reversed() == [
    "7. cost 1", "9. cost 1", "11. cost 1", "13. cost 1", "15. cost 1", "18. cost 1", "20. cost 2",
    "22. cost 2",
  ]
}

test "the opponent moves if a link opens on its turn" {
  tab = open_link(lost_game.up_to(15))
  expect scores(tab) == "6-6" and shouters(tab) == []
  expect becomes_true(10s, () => move_count(tab) == 16)
  expect shouters(tab) == ["A3", "B3", "C3"]
  wait(20s)
  expect scores(tab) == "3-7" and saved(tab).duel == lost_game.up_to(17)
}

test "the page doesn't move in a link between friends" {
  tab = open_link(friends_game.up_to(15))
  wait(1m)
  expect scores(tab) == "6-6" and headline(tab).starts_with("Gold's turn.")
  tab.click("Hint")
  expect advice(tab)
    == ["The advice is to flip B3 and lay “The card above is true” on D5, which is worth 2."]
  flip(tab, "B3")
  tab.click("Hint")
  expect advice(tab) == ["The advice is to lay “The card above is true” on D5, which is worth 2."]
}

test "a link's moves can be looked back at and undone, and a reload doesn't open it again" {
  tab = open_link(lost_game.up_to(19))
  expect tab.address() == "/"
  tab.click(move_numbered(15))
  expect scores(tab) == "6-6"
  for target in ["Return to the game", "Undo"] { tab.click(target) }
  tab.reload()
  expect move_count(tab) == 17 and saved(tab).duel == lost_game.up_to(17)
}

test "a link opens from among the puzzles, and keeps them as they were" {
  puzzle = Record { setup: :puzzle(8), moves: [:lay(1, 0)] }
  tab = open_save(json.encode(Progress { mode: :puzzles, puzzle, solved: [3, 0] }))
  tab.visit(address_of(lost_game))
  expect headline(tab) == "The Skeptic wins, 8 to 4."
  expect saved(tab) == Progress { duel: lost_game, puzzle, solved: [3, 0] }
}

test "nobody shouts when a link is the saved duel with one more move" {
  first = open_game(lost_game.up_to(15))
  tab = if each(true, false) { first } else { open_tab(address_of(lost_game.up_to(16))) }
  if tab == first { tab.visit(address_of(lost_game.up_to(16))) }
  expect move_count(tab) == 16 and shouters(tab) == []
}

test "a link that's pasted into an open tab ends looking back, a hint and a held card" {
  tab = open_game(lost_game.up_to(19))
  tab.click(each("Start", "Hint", hand_card(1)))
  tab.visit(address_of(lost_game.up_to(19)))
  expect scores(tab) == "3-7" and tab.is_disabled("Forward") and advice(tab) == []
  expect tab.count(css(".slot[aria-pressed=true]")) == 0 and tab.address() == "/"
}

test "a link that has lost its last few characters gives a notice, and a first visit's duel" {
  whole = address_of(lost_game.up_to(19))
  tab = open_tab(whole[..whole.size - each(1..=5)])
  expect notices(tab) == [link_notice] and move_count(tab) == 0
  expect tab.stored(:local, save_key) is none
  tab.click("Close the notice about the link")
  expect tab.screen() == open_tab("/", browser: "another").screen()
}

test "a damaged link leaves the saved games alone, and other tabs too" {
  save = json.encode(Progress { mode: :puzzles, duel: lost_game.up_to(19), solved: [1] })
  other = open_save(save)
  tab = open_tab(
    "/?from=chat#{each("d", "duel-", "duel-z", "%", "%ff%00", "é#é", "7".repeat(9999))}"
  )
  expect notices(tab) == [link_notice] and notices(other) == []
  expect tab.is_visible("Start over") and tab.stored(:local, save_key) == save
  expect tab.address() == "/?from=chat"
}

test "the link's notice outlasts looking about, and goes with a move, a good link or a reload" {
  open_game(lost_game.up_to(1)).close()
  tab = open_tab("/#duel-00")
  wait(10s)
  for target in ["Puzzles", "Duel", square("D2"), "Start", "Return to the game"] {
    tab.click(target)
  }

  expect move_count(tab) == 2 and notices(tab) == [link_notice]
  match each("lay", "flip", "link", "reload") {
    "lay" => lay(tab, 1, "B3")
    "flip" => flip(tab, "D3")
    "link" => tab.visit(address_of(lost_game))
    else => tab.reload()
  }

  expect notices(tab) == []
}

test "a damaged save's notice stands beside a link's, and outlasts a good link" {
  tab = open_save(`{"puzzle":7}`)
  tab.visit("/#duel-00")
  expect notices(tab) == [link_notice, puzzle_notice]
  tab.visit(address_of(lost_game))
  expect notices(tab) == [puzzle_notice] and scores(tab) == "4-8"
}

test "closing a link's notice or a save's leaves the other" {
  (button, left) =
    each(("Close the notice about the link", puzzle_notice), ("Close the notice", link_notice))
  tab = open_save(`{"puzzle":7}`)
  tab.visit("/#duel-00")
  expect notices(tab) == [link_notice, puzzle_notice]
  tab.click(button)
  expect notices(tab) == [left]
}

test "a link opens in a browser that can't save it" {
  tab = open_tab("/")
  tab.set_storage_full(true)
  tab.visit(address_of(lost_game.up_to(19)))
  lay(tab, 1, "C2")
  expect move_count(tab) == 20
}

const question = "Opening it ends the duel that's under way. You can't get it back."
const finished_question = "Opening it replaces your saved duel. You can't get it back."
const own_duel = Record { setup: :duel(7, :gold, none), moves: [:lay(0, 0), :lay(0, 4)] }

test "a link asks before it ends a duel that's under way, even from among the puzzles" {
  before = Progress { mode: each(Mode.duel, Mode.puzzles), duel: own_duel, solved: [1] }
  open_save(json.encode(before)).close()
  tab = open_tab(address_of(lost_game.up_to(15)))
  wait(1m)
  tab.reload()
  expect tab.is_visible(question) and tab.is_focused("Cancel") and saved(tab) == before
  answer = each("End it and open", "Cancel", "escape")
  if answer == "escape" { tab.press(answer) } else { tab.click(answer) }
  expect not tab.is_visible(question) and tab.address() == "/"
  if answer == "End it and open" {
    expect scores(tab) == "6-6" and shouters(tab) == []
    expect saved(tab) == Progress { duel: lost_game.up_to(15), solved: [1] }
  } else {
    expect saved(tab) == before
  }
}

test "a link asks just when the saved duel would lose a move, and says if that's under way" {
  (own, asked): (Record, List<Text>) = each(
    (Record { setup: own_duel.setup }, []),
    (lost_game.up_to(2), []),
    (lost_game.up_to(19), []),
    (lost_game.up_to(21), [question]),
    (lost_game, [finished_question]),
    (friends_game.up_to(2), [question]),
  )
  tab = open_game(own)
  tab.visit(address_of(lost_game.up_to(19)))
  expect tab.texts(css("dialog p")) == asked
  expect saved(tab).duel == if asked.is_empty() { lost_game.up_to(19) } else { own }
}

test "the question stops calling a duel under way once the opponent has finished it" {
  tab = open_game(lost_game.up_to(23))
  tab.visit(address_of(own_duel))
  expect tab.texts(css("dialog p")) == [question]
  wait(20s)
  expect tab.texts(css("dialog p")) == [finished_question] and saved(tab).duel == lost_game
}

test "checking a link to an earlier move doesn't cost a finished duel its end, or its review" {
  set_time_limit(120s)
  tab = open_game(lost_game)
  review(tab)
  tab.visit("/#duel-000000050002261c243c2a3b19601a3725401d411f0b491b2f57624b35z")
  expect move_count(tab) == 24
  expect tab.texts(css("dialog p")) == [finished_question]
  tab.click("Cancel")
  expect move_count(tab) == 24 and marks(tab).size == 8
  tab.reload()
  expect headline(tab) == "The Skeptic wins, 8 to 4."

  tab.visit(address_of(lost_game.up_to(19)))
  tab.click("Replace it and open")
  expect move_count(tab) == 19 and scores(tab) == "3-7" and headline(tab).starts_with("Your turn.")
}

test "a finished duel's own link opens at once, and another duel's asks" {
  tab = open_game(each(lost_game, lost_game.up_to(19)))
  tab.visit(address_of(lost_game))
  expect tab.count(css("dialog")) == 0 and move_count(tab) == 24
  tab.visit(friends_link)
  expect tab.is_visible(finished_question)
  tab.click("Cancel")
  expect move_count(tab) == 24 and saved(tab).duel == lost_game
}

test "canceling a link keeps a past position and its reasons, which Play from here then closes" {
  tab = open_game(lost_game)
  for target in [move_numbered(15), square("B3")] { tab.click(target) }
  tab.visit(friends_link)
  tab.click("Cancel")
  expect headline(tab) == "Move 15 of 24. You laid B2: true."
  expect tab.texts(css(".inspector h2")) == ["Why B3 is true"]
  play_from_here(tab)
  expect tab.count(css(".inspector")) == 0 and headline(tab).starts_with("The Skeptic's turn.")
  expect saved(tab).duel == lost_game.up_to(15)
}

test "canceling a link keeps a hint and a held card" {
  tab = open_game(lost_game.up_to(19))
  for target in ["Hint", hand_card(1)] { tab.click(target) }
  tab.visit(friends_link)
  tab.click("Cancel")
  expect tab.attribute(hand_card(1), "aria-pressed") == "true"
  expect advice(tab)
    == ["The advice is to flip E3 and lay “The card on my right is true” on A5, which is worth −3."]
}

test "a link asks in a tab that has missed another's moves" {
  tab = open_tab("/")
  tab.store(:local, save_key, json.encode(Progress { duel: own_duel }), is_heard: false)
  tab.visit(address_of(lost_game))
  expect tab.is_visible(question) and saved(tab).duel == own_duel and move_count(tab) == 2
}

test "the question goes with its link, and a damaged link asks nothing" {
  tab = open_game(own_duel)
  tab.visit(address_of(lost_game))
  expect tab.is_visible(question)
  if each(true, false) { tab.back() } else { tab.visit("/#duel-00") }
  expect not tab.is_visible(question) and saved(tab).duel == own_duel
}

test "two tabs that open one link make the opponent's turn just once" {
  tabs = [open_link(lost_game.up_to(15)), open_link(lost_game.up_to(15))]
  wait(1m)
  for tab in tabs {
    expect move_count(tab) == 17 and saved(tab).duel == lost_game.up_to(17)
  }
}

test "the longest link opens and can be reviewed, though its opponent never played so badly" {
  set_time_limit(120s)
  duel = played_out(:duel(0xffff_ffff, :gold, some(:inquisitor)), [0; 30])
  tab = open_link(duel)
  expect move_count(tab) == 26 and saved(tab).duel == duel
  review(tab)
  expect not marks(tab).is_empty() and tab.is_visible("Play from here")
}
