// The notice that part of a save couldn't be read.
import test_tabs { css, open_tab }
import ./helpers { lay, notices, open_save, scores }

with test_tabs

// The duel's one move is onto a stone.
const bad_duel =
  `{"duel":{"setup":{"duel":[5,"blue","skeptic"]},"moves":[{"lay":[0,8]}]},"solved":[0,1]}`

const duel_notice = "Your saved duel couldn't be read, so it has started afresh."

test "a duel that can't be read is named until a card is laid, and the solved puzzles are kept" {
  tab = open_save(bad_duel)
  expect notices(tab) == [duel_notice] and tab.count(css(".laid")) == 0
  tab.click("Puzzles")
  expect notices(tab) == [duel_notice] and tab.texts(css(".solved")) == ["1", "2"]
  tab.click("Duel")
  lay(tab, 1, "D3")
  expect notices(tab) == []
  tab.reload()
  expect notices(tab) == [] and scores(tab) == "1-0"
}

test "if nothing in a save can be read, all three parts are named" {
  tab = open_save(each("not a save", `{"duel":`, "", "null", "[]"))
  expect notices(tab) == [
    "Your saved duel, puzzle and list of solved puzzles couldn't be read, so they have started afresh.",
  ]
}

test "a first visit gets no notice, even if nothing can be saved" {
  tab = open_tab("/")
  tab.set_storage_full(each(false, true))
  expect notices(tab) == []
  tab.click("Puzzles")
  tab.reload()
  expect notices(tab) == []
}
