import test_tabs { css, open_tab }

test "each card shows what it says, and its verdict" with test_tabs {
  tab = open_tab("/")
  expect tab.texts(css("#square-2 .sentence")) == ["The card on my left is false"]
  expect tab.texts(css(".stamp"))[..3] == ["true", "false", "true"]
}
