// Steps that the page's tests share.
import json
import test_tabs { BrowserTab, css, open_blank_tab, open_tab, wait }
import ./rules/opponent { Level }
import ./rules/progress { Progress }
import ./rules/record { Record }
import ./rules/squares { square_named }

pub const save_key = "cards-that-call-liar"

// What a change to the game, a newer version of the page or plain damage might leave in a save.
pub const unreadable_parts: List<Text> = [
  `{"setup":{"puzzle":0},"moves":[{"flip":0}]}`,
  `{"setup":{"puzzle":99},"moves":[]}`,
  `{"setup":{"duel":[5,"blue","oracle"]},"moves":[]}`,
  `"chess"`,
  `["one"]`,
  `7`,
  `null`,
]

// A square, or what matches `part` inside it.
pub fn square(name: Str, part: Str = "") -> Text { css("#square-{square_named(name)} {part}") }

// A card in the hand of whoever can play, counting from 1.
pub fn hand_card(number: Int) -> Text { css(".slot:enabled:nth-child({number})") }

pub fn lay(tab: BrowserTab, number: Int, name: Str) {
  tab.click(hand_card(number))
  tab.click(square(name))
}

pub fn flip(tab: BrowserTab, name: Str) {
  tab.click(square(name))
  tab.click("Flip {name}")
}

// Blue's score and then Gold's.
pub fn scores(tab: BrowserTab) -> Text { tab.texts(css(".score")).reversed().join("-") }

pub fn notices(tab: BrowserTab) -> List<Text> { tab.texts(css(".notice p")) }

// The page, in a browser that has this text as its save.
pub fn open_save(text: Str) -> BrowserTab {
  tab = open_blank_tab()
  tab.store(:local, save_key, text)
  tab.visit("/")
  tab
}

// A duel against the given opponent, or else against a friend. Seed 5 gives the first deal.
pub fn open_duel(rival: Level?, seed: u32 = 5) -> BrowserTab {
  open_save(json.encode(Progress { duel: Record { setup: :duel(seed, :blue, rival) } }))
}

pub fn open_puzzle(number: Int) -> BrowserTab {
  tab = open_tab("/")
  tab.click("Puzzles")
  tab.click("Puzzle {number}")
  tab
}

// Lays the first card where it scores, if it can, and waits for the page's answer.
pub fn play_a_round(tab: BrowserTab) {
  tab.click(hand_card(1))
  scoring = tab.texts(css(".square:has([data-forecast=true]) .name"))
  tab.click(square((scoring + tab.texts(css(".square:has(.vacancy) .name")))[0]))
  wait(20s)
}
