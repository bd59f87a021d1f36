import test_tabs { BrowserTab, css, open_tab, wait }
import ../helpers { NoLayout, lay, open_with_a_chain, play_a_round, saved, scores }
import ../state/scrolling { Ruler }

with test_tabs, Ruler = NoLayout {}

test "the opponent that's picked in the dialog is the one that's dealt in" {
  (title, rival) = each(
    ("The Gossip", some(Level.gossip)),
    ("The Skeptic", some(Level.skeptic)),
    ("The Inquisitor", some(Level.inquisitor)),
    ("A friend", none),
  )
  tab = open_tab("/")
  tab.click("New game")
  tab.click(css(".rival b", text: title))
  tab.click("Deal")
  first = saved(tab).duel.setup
  expect first is :duel(_, :blue, dealt) and dealt == rival

  // A rematch is a new deal against the same opponent.
  tab.click("New game")
  tab.click("Deal")
  second = saved(tab).duel.setup
  expect second != first and second.rival() == rival
}

test "the chosen opponent can go first, and its opening can't be undone" {
  tab = open_tab("/")
  tab.click("New game")
  tab.click(css(".rival b", text: "The Inquisitor"))
  tab.click("Let them go first")
  tab.click("Deal")
  wait(5s)
  expect tab.texts(css(".history b")) == ["The Inquisitor"] and tab.is_disabled("Undo")
}

test "canceling a new game keeps the old one" {
  tab = open_with_a_chain()
  tab.click("New game")
  tab.click(css(".rival b", text: "The Gossip"))
  tab.click("Cancel")
  expect scores(tab) == "2-2" and tab.texts(css(".seat h2")) == ["The Skeptic", "You"]
}

const deal_warning = "Dealing ends the duel that's under way. You can't get it back."

fn warns_of_dealing(tab: BrowserTab) -> Bool {
  tab.click("New game")
  is_shown = tab.is_visible(deal_warning)
  tab.click("Cancel")
  is_shown
}

test "the New game dialog warns from a duel's first move until it's over" {
  tab = open_tab("/")
  expect not warns_of_dealing(tab)
  lay(tab, 1, "D3")
  wait(5s)
  expect warns_of_dealing(tab) and scores(tab) == "1-1"
  for _ in 0..10 {
    expect warns_of_dealing(tab)
    play_a_round(tab)
  }

  expect not warns_of_dealing(tab)
}

test "the opponent's opening move brings the warning, even to a dialog that's open" {
  tab = open_tab("/")
  for target in ["New game", "Let them go first", "Deal", "New game"] { tab.click(target) }
  expect not tab.is_visible(deal_warning)
  wait(5s)
  expect tab.is_visible(deal_warning)
}

test "the warning is about the duel, even if another tab has gone to the puzzles" {
  (first, second) = (open_tab("/"), open_tab("/"))
  lay(first, 1, "D3")
  first.click("New game")
  second.click("Puzzles")
  expect first.is_visible(deal_warning)
}
