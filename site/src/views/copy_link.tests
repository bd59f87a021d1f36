import json
import test_tabs { BrowserTab, css, open_tab, wait }
import ../helpers {
  NoLayout, address_of, flip, headline, lay, lost_game, marks, move_count, move_numbered, open_game,
  open_puzzle, open_save, play_from_here, review, save_key, saved, scores, square,
}
import ../rules/progress { Progress }
import ../rules/puzzles { puzzles }
import ../state/scrolling { Ruler }

with test_tabs, Ruler = NoLayout {}

// What's on the clipboard, without the site's name.
fn copied_address(tab: BrowserTab) -> Text {
  link = tab.copied() else panic("nothing was copied")
  expect link.starts_with("http")
  "/{link.split('/').list()[3..].join("/")}"
}

fn send(tab: BrowserTab) -> BrowserTab {
  tab.click("Copy link")
  open_tab(copied_address(tab), browser: "friend")
}

test "copying a past position says so, and leaves the view and the save as they were" {
  tab = open_game(lost_game)
  save = tab.stored(:local, save_key)
  tab.click(move_numbered(19))
  expect not tab.is_visible("Link copied.")
  friend = send(tab)
  expect tab.texts(css(".share [role=status]")) == ["Link copied."]
  expect headline(tab).starts_with("Move 19 of 24.") and tab.address() == "/"
  expect saved(friend).duel == lost_game.up_to(19) and tab.stored(:local, save_key) == save
  wait(5s)
  expect not tab.is_visible("Link copied.")
}

test "the link at each position opens the table that it was copied from" {
  tab = open_game(lost_game)
  count = each(0..=24)
  tab.click(if count == 0 { "Start" } else { move_numbered(count) })
  friend = send(tab)
  expect saved(friend).duel == lost_game.up_to(count)
  for part in [".square", ".seat"] { expect friend.texts(css(part)) == tab.texts(css(part)) }
}

test "a link from the middle of a turn lets its card be laid, but no other be flipped" {
  tab = open_game(lost_game)
  tab.click(move_numbered(19))
  play_from_here(tab)
  flip(tab, "E3")
  friend = send(tab)
  expect scores(friend) == "3-6" and move_count(friend) == 20
  expect friend.texts(css(".flips")) == ["1 flip left", "1 flip left"]
  expect headline(friend).starts_with("Your turn.")
  friend.click(square("D1"))
  expect friend.is_visible(css(".flip-offer")) and not friend.is_visible("Flip D1")
  lay(friend, 1, "A5")
  expect move_count(friend) == 21
}

test "a link from the start has the stones, the first hand and no moves" {
  tab = open_game(lost_game)
  tab.click("Start")
  friend = send(tab)
  expect friend.count(css(".board .stone")) == 3 and friend.count(css(".laid, .history li")) == 0
  expect friend.screen() == open_tab("/", browser: "another").screen()
}

test "a link from the end offers a review, and has no marks or puzzles in it" {
  set_time_limit(120s)
  tab = open_save(json.encode(Progress { duel: lost_game, solved: [1, 2] }))
  review(tab)
  tab.click("Return to the game")
  friend = send(tab)
  expect marks(tab).size == 8 and marks(friend) == []
  expect headline(friend) == "The Skeptic wins, 8 to 4." and friend.is_visible("Review the game")
  expect saved(friend) == Progress { duel: lost_game }
}

test "no puzzle has a link" {
  tab = open_puzzle(each(1..=puzzles.size))
  expect not tab.is_visible("Copy link")
  tab.click("Duel")
  expect tab.is_visible("Copy link")
}

test "a link can be copied by keyboard, and leaves out the query" {
  tab = open_tab("/?from=chat")
  tab.press_in("Duel", "tab")
  expect tab.is_focused("Copy link")
  tab.press(each("enter", "space"))
  expect copied_address(tab) == address_of(lost_game.up_to(0)) and tab.is_focused("Copy link")
}
