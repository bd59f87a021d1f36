// The page as a whole. Each subject has its own file, here or beside the code that it tests.
import test_tabs { css, open_tab }
import ./helpers { NoLayout, open_puzzle, open_with_a_chain, play_a_round, scores }

with test_tabs, Ruler = NoLayout {}

test "a whole game ends with a result that matches the true cards on the board" {
  tab = open_tab("/")
  for _ in 0..11 { play_a_round(tab) }
  blue = tab.count(css(".board .blue[data-verdict=true]"))
  gold = tab.count(css(".board .gold[data-verdict=true]"))
  expect tab.count(css(".laid")) == 22 and scores(tab) == "{blue}-{gold}"
  expect tab.texts(css(".headline strong")) == ["The Skeptic wins, {gold} to {blue}."]
}

test "no run of clicks and keys breaks the page" {
  set_time_limit(120s)
  tab = if each(true, false) { open_with_a_chain() } else { open_puzzle(9) }
  tab.run_random_steps(150)
}
