import test_tabs { css, open_tab }

with test_tabs

test "the rules explain looking back, hints and reviews" {
  tab = open_tab("/")
  tab.click("Rules")
  expect tab.texts(css(".rules ul b"))
    == ["Look back", "Play from here", "A turn's worth", "Hint", "Review the game"]
}

test "the rules explain links" {
  tab = open_tab("/")
  tab.click("Rules")
  expect tab.texts(css(".rules .links b")) == ["Copy link", "Opening a link"]
}
