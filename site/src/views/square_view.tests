// When a cascade plays. A page test skips all animations, so test/shouts.py checks how it looks.
import test_tabs { BrowserTab, css }
import ../helpers { flip, lay, open_puzzle, square }

with test_tabs

// In puzzle 5, flipping B3 turns these from true to false, and E3 from false to true.
const liars: List<Text> = ["B3", "C3", "D3", "B4", "D4", "B5"]

fn shouters(tab: BrowserTab) -> List<Text> { tab.texts(css(".square:has(.shout) .name")) }

// The cards whose verdicts are held back.
fn delayed(tab: BrowserTab) -> List<Text> {
  tab.texts(css(`.square:has(.laid:not([style*="--wait: 0ms"])) .name`))
}

test "a cascade isn't played again by Undo, a reload or a change of mode, but is by its move" {
  tab = open_puzzle(5)
  flip(tab, "B3")
  expect shouters(tab) == liars and delayed(tab) == ["C3", "D3", "E3", "B4", "D4", "B5"]
  match each("undo", "reload", "change mode") {
    "undo" => {
      lay(tab, 1, "E5")
      tab.click("Undo")
    }
    "reload" => tab.reload()
    else => for mode in ["Duel", "Puzzles"] { tab.click(mode) }
  }

  expect shouters(tab) == [] and delayed(tab) == []
  for name in liars { expect tab.texts(square(name, ".stamp")) == ["false"] }
  tab.click("Undo")
  expect shouters(tab) == []
  flip(tab, "B3")
  expect shouters(tab) == liars
}
