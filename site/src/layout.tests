// Where things are on the screen. These run in Chromium.
import test_tabs { BrowserTab, css, wait }
import ./helpers { open_puzzle, square }

with test_tabs

fn top_of(tab: BrowserTab, target: Str) -> F64 { tab.bounding_box(target).y.round() }

// Scrolls the page until the target is `y` pixels from the top of the window, or as near as it
// goes.
fn scroll_page(tab: BrowserTab, target: Str, y: F64) {
  tab.hover(target)
  tab.scroll_by(target, 0.0, top_of(tab, target) - y)
  wait(1s)
}

test "on a phone that's scrolled down to the board, a card stays in sight when it's asked about" {
  set_time_limit(120s)
  tab = open_puzzle(8)
  tab.resize(375, 667)
  scroll_page(tab, square("D4"), 220.0)
  tab.click(square("D4"))
  wait(1s)
  expect top_of(tab, square("D4")) == 220.0
  expect 220.0 < top_of(tab, css(".inspector h2")) < 600.0
}
