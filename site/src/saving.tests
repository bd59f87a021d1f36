// Saving the game. Damage to a save is in unreadable_saves.tests.
import json
import test_tabs { css, open_tab, wait }
import ./helpers { NoLayout, lay, open_duel, play_a_round, save_key, saved, scores }
import ./rules/opponent { Level }
import ./rules/progress { Progress }
import ./rules/record { Record }
import ./state/scrolling { Ruler }

with test_tabs, Ruler = NoLayout {}

test "the game outlasts a reload" {
  tab = open_tab("/")
  lay(tab, 1, "D3")
  tab.reload()
  expect scores(tab) == "1-0"
}

test "the game goes on in a browser that can't save it" {
  tab = open_tab("/")
  play_a_round(tab)
  tab.set_storage_full(true)
  for _ in 0..2 { play_a_round(tab) }
  expect tab.count(css(".laid")) == 6
}

test "a tab that has missed another's new game catches up, and doesn't save over it" {
  act = each("lay", "undo", "let the page answer")
  tab = open_duel(if act == "lay" { none } else { Level.skeptic })
  lay(tab, 1, "D3")

  newer = Record { setup: :duel(7, :gold, none), moves: [:lay(0, 0), :lay(0, 4), :lay(0, 24)] }
  tab.store(:local, save_key, json.encode(Progress { duel: newer }), is_heard: false)
  match act {
    "lay" => lay(tab, 1, "D1")
    "undo" => tab.click("Undo")
    else => wait(1m)
  }

  expect saved(tab).duel == newer
  expect tab.texts(css(".square:has(.laid) .name")) == ["A1", "E1", "E5"]
}
