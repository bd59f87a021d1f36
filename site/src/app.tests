// The page as a whole. Each subject has its own file, here or beside the code that it tests.
import test_tabs { css, open_tab, wait }
import ./helpers { NoLayout, lay, open_puzzle, open_with_a_chain, play_a_round, scores, square }

with test_tabs, Ruler = NoLayout {}

test "the first turn goes as README.md shows" {
  tab = open_tab("/")
  expect tab.texts(css(".square:has(.stone) .name, .board .stone b"))
    == ["D2", "true", "B4", "false", "D4", "true"]
  lay(tab, 1, "D3")
  expect scores(tab) == "1-0"
  wait(5s)
  expect tab.texts(css(".square:has(.laid) .name, .laid .sentence"))
    == ["D1", "The card below is true", "D3", "The card above is true"]
  expect scores(tab) == "1-1"
  tab.click(square("D3"))
  expect tab.texts(css(".because"))[0] == "D2 is true, so it's true."
  expect tab.texts(css(".underside q, .outcome"))
    == ["The card above is false", "D3 would turn false."]
}

test "a whole game ends with a result that matches the true cards on the board" {
  tab = open_tab("/")
  for _ in 0..11 { play_a_round(tab) }
  blue = tab.count(css(".board .blue[data-verdict=true]"))
  gold = tab.count(css(".board .gold[data-verdict=true]"))
  expect tab.count(css(".laid")) == 22 and scores(tab) == "{blue}-{gold}"
  expect tab.texts(css(".headline strong")) == ["The Skeptic wins, {gold} to {blue}."]
}

test "no run of clicks and keys breaks the page" {
  set_time_limit(120s)
  tab = if each(true, false) { open_with_a_chain() } else { open_puzzle(9) }
  tab.run_random_steps(150)
}
