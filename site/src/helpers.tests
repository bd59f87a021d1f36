// Steps that the tests share.
//
// The first deal has true stones on D2 and D4, and a false one on B4. Blue opens, and holds "above
// is true", "above is false", "right is false" and "below is true".
import json
import test_tabs { BrowserTab, css, open_blank_tab, open_tab, wait }
import ./rules/framing { Span }
import ./rules/game { Move }
import ./rules/link { link_to }
import ./rules/opponent { Level }
import ./rules/progress { Progress }
import ./rules/record { Record, Setup }
import ./rules/squares { square_named }
import ./state/scrolling { Ruler }

pub const save_key = "cards-that-call-liar"

// For tests that aren't about the layout, which run much faster in the simulated browser.
pub data NoLayout {}

pub NoLayout is Ruler {
  fn span_of(self, _selector: Str) -> Span? { none }
}

// A square, or what matches `part` inside it.
pub fn square(name: Str, part: Str = "") -> Text { css("#square-{square_named(name)} {part}") }

// A card in the hand of whoever can play, counting from 1.
pub fn hand_card(number: Int) -> Text { css(".slot:enabled:nth-child({number})") }

pub fn lay(tab: BrowserTab, number: Int, name: Str) {
  tab.click(hand_card(number))
  tab.click(square(name))
}

pub fn flip(tab: BrowserTab, name: Str) {
  tab.click(square(name))
  tab.click("Flip {name}")
}

// Blue's score and then Gold's.
pub fn scores(tab: BrowserTab) -> Text { tab.texts(css(".score")).reversed().join("-") }

pub fn notices(tab: BrowserTab) -> List<Text> { tab.texts(css(".notice p")) }

// The page, in a browser that has this text as its save.
pub fn open_save(text: Str) -> BrowserTab {
  tab = open_blank_tab()
  tab.store(:local, save_key, text)
  tab.visit("/")
  tab
}

// A duel against the given opponent, or else against a friend. Seed 5 gives the first deal.
pub fn open_duel(rival: Level?, seed: u32 = 5) -> BrowserTab {
  open_game(Record { setup: :duel(seed, :blue, rival) })
}

// A first visit's duel, in which Blue always lays its first card, and loses 4 to 8.
pub const lost_game = Record {
  setup: :duel(5, :blue, Level.skeptic),
  moves: moves_named(
    "1D3 1D1 1B3 2A3 1C4 2E2 1A1 3B5 1B1 2A2 1C3 2E3 1E1 2A4 1B2 B3 2D5 1C1 1C5 1C2 1E4 1A5 C4 2E5"
  ),
}

// The same moves, made by two friends, and the link to the first 15 of them.
pub const friends_game = Record { ..lost_game, setup: :duel(5, :blue, none) }
pub const friends_link = "/#duel-000000050000261c243c2a3b19601a3725401d411f3dba0ce4z"

// "2A3" lays the second card in the hand on A3, and "B3" flips B3.
pub fn moves_named(names: Str) -> List<Move> {
  names.split(' ').list().map(name => {
    number = name[..1].to_int() else return Move.flip(square_named(name))
    Move.lay(number - 1, square_named(name[1..]))
  })
}

// Each choice picks a move, until the game is over. A flip is listed before any lay.
pub fn played_out(setup: Setup, choices: [u8]) -> Record {
  var record = Record { setup }
  for choice in choices {
    moves = record.game().moves()
    if moves.is_empty() { break }
    record = record.after(moves[choice % moves.size])
  }

  record
}

pub fn open_game(duel: Record) -> BrowserTab { open_save(json.encode(Progress { duel })) }

// A duel's link, without the site's name.
pub fn address_of(duel: Record) -> Text { "/#{link_to(duel) else panic("a duel has a link")}" }

// A move in the list.
pub fn move_numbered(number: Int) -> Text { css("#move-{number} .move") }

pub fn move_count(tab: BrowserTab) -> Int { tab.count(css(".history li")) }

pub fn play_from_here(tab: BrowserTab) {
  for target in ["Play from here", "Drop and play"] { tab.click(target) }
}

pub fn review(tab: BrowserTab) {
  tab.click("Review the game")
  wait(1s)
}

// The advice in words.
pub fn advice(tab: BrowserTab) -> List<Text> { tab.texts(css(".advice")) }

// What's highlighted as the advised turn: any square to flip, the card, and its square.
pub fn highlighted(tab: BrowserTab) -> List<Text> {
  tab.texts(css(".square:has(.laid):has(.advised) .name"))
    + tab.texts(css(".slot.advised .sentence"))
    + tab.texts(css(".square:has(.vacancy):has(.advised) .name"))
}

pub fn headline(tab: BrowserTab) -> Text { tab.texts(css(".headline [role=status]")).join("") }
pub fn shouters(tab: BrowserTab) -> List<Text> { tab.texts(css(".square:has(.shout) .name")) }

// Where a review's marks are, and what they say.
pub fn marks(tab: BrowserTab) -> List<Text> {
  tab.texts(css("li:has(.cost) .ordinal, .cost")).chunks(2).map(pair => pair.join(" "))
}

pub fn saved(tab: BrowserTab) -> Progress {
  text = tab.stored(:local, save_key) else panic("nothing was saved")
  json.try_decode<Progress>(text) else panic("the save can't be read")
}

// Blue's A4 rests on the false stone, A5 rests on A4, and Gold has answered elsewhere.
pub fn open_with_a_chain() -> BrowserTab {
  tab = open_tab("/")
  lay(tab, 3, "A4")
  wait(5s)
  lay(tab, 1, "A5")
  wait(5s)
  tab
}

pub fn open_puzzle(number: Int) -> BrowserTab {
  tab = open_tab("/")
  tab.click("Puzzles")
  tab.click("Puzzle {number}")
  tab
}

// Lays the first card where it scores, if it can, and waits for the page's answer.
pub fn play_a_round(tab: BrowserTab) {
  tab.click(hand_card(1))
  scoring = tab.texts(css(".square:has([data-forecast=true]) .name"))
  tab.click(square((scoring + tab.texts(css(".square:has(.vacancy) .name")))[0]))
  wait(20s)
}
