// The first deal has true stones on D2 and D4, and a false one on B4.
import test_tabs { BrowserTab, css, wait }
import ../helpers { NoLayout, flip, lay, open_duel, open_with_a_chain, play_a_round }
import ../rules/opponent { Level }
import ../state/scrolling { Ruler }

with test_tabs, Ruler = NoLayout {}

fn weak_spots(tab: BrowserTab) -> List<Text> { tab.texts(css(".threat span, .weak-spots p")) }

// Two friends have laid two cards each. Blue's D3 and B3 each rest on a stone, and so does Gold's
// D1, which Gold's C1 rests on.
fn open_between_friends() -> BrowserTab {
  tab = open_duel(none)
  for (number, name) in [(1, "D3"), (1, "D1"), (1, "B3"), (2, "C1")] { lay(tab, number, name) }
  tab
}

test "weak spots are listed worst first, and each leads to its card" {
  tab = open_with_a_chain()
  expect tab.texts(css(".threat b")) == ["−2", "−1"]
  expect tab.texts(css(".threat span"))
    == ["Flipping A4 would discredit A4 and A5.", "Flipping A5 would discredit A5."]
  tab.click(css(".threat:first-of-type"))
  expect tab.texts(css(".outcome")) == ["A4 and A5 would turn false."]
}

test "the Gossip spends both flips at once, and your cards are then said to be safe" {
  tab = open_duel(Level.gossip)
  lay(tab, 1, "D3")
  wait(1.5s)
  expect tab.has_text(css(".headline"), "It has flipped D3!")
  wait(5s)
  for _ in 0..2 { play_a_round(tab) }
  expect tab.texts(css(".flips")) == ["0 flips left", "2 flips left"]
  expect tab.is_visible("The Gossip can't flip again, so your true cards are safe.")
}

test "between two friends, the weak spots are those of whoever is to play" {
  tab = open_between_friends()
  expect weak_spots(tab) == ["Flipping B3 would discredit B3.", "Flipping D3 would discredit D3."]
  lay(tab, 1, "C4")
  expect weak_spots(tab)
    == ["Flipping D1 would discredit C1 and D1.", "Flipping C1 would discredit C1."]
}

test "a friend has a list only if they have a true card to lose" {
  tab = open_duel(none)
  lay(tab, 1, "A1")
  lay(tab, 1, "D1")
  expect weak_spots(tab).is_empty()
  lay(tab, 1, "E5")
  expect weak_spots(tab) == ["Flipping D1 would discredit D1."]
}

test "when a friend runs out of flips, it's the other one who is safe" {
  tab = open_between_friends()
  flip(tab, "C1")
  lay(tab, 1, "C4")
  expect weak_spots(tab) == ["Flipping D1 would discredit D1."]
  lay(tab, 1, "A1")
  flip(tab, "B3")
  expect weak_spots(tab) == ["Flipping D3 would discredit D3.", "Flipping C4 would discredit C4."]
  lay(tab, 1, "E5")
  expect weak_spots(tab) == ["Blue can't flip again, so your true cards are safe."]
}

test "of seven weak spots only three are shown, and the worst is first though its card comes later" {
  tab = open_between_friends()

  // Blue's B2 needs both Blue's B3 and Gold's B1, which rests on C1.
  for (number, name) in [(1, "C4"), (2, "B1"), (1, "B2"), (3, "B5")] { lay(tab, number, name) }
  expect weak_spots(tab) == [
    "Flipping B3 would discredit B2 and B3.",
    "Flipping B1 would discredit B2.",
    "Flipping C1 would discredit B2.",
  ]
}

test "a true card that's locked is no weak spot" {
  tab = open_duel(none)
  lay(tab, 1, "B5")
  lay(tab, 1, "D1")
  flip(tab, "B5")
  expect weak_spots(tab) == ["No single flip would discredit a card of yours."]
}

test "while the page thinks, the weak spots are still the person's" {
  tab = open_duel(Level.skeptic)
  lay(tab, 1, "D3")
  expect weak_spots(tab) == ["Flipping D3 would discredit D3."]
}
