// Where things are on the screen. These run in Chromium.
import json
import test_tabs { BrowserTab, css, open_blank_tab, open_tab, wait }
import ./helpers {
  address_of, flip, friends_game, hand_card, lay, lost_game, move_count, move_numbered, open_duel,
  open_game, open_puzzle, open_save, review, save_key, scores, square,
}
import ./rules/progress { Progress }
import ./rules/puzzles { puzzles }
import ./rules/record { Record }
import ./rules/squares { all_squares, square_name }

with test_tabs

// The page, loaded on a screen of that size, which is a phone's unless it has no touch.
fn on_a_screen(save: Progress?, width: Int, height: Int, has_touch: Bool = true) -> BrowserTab {
  tab = open_blank_tab()
  if has_touch { tab.add_touch_screen() }
  tab.resize(width, height)
  if save is some(progress) { tab.store(:local, save_key, json.encode(progress)) }
  tab.visit("/")
  tab
}

fn top_of(tab: BrowserTab, target: Str) -> F64 { tab.bounding_box(target).y.round() }

// Scrolls the page until the target is `y` pixels from the top of the window, or as near as it
// goes.
fn scroll_page(tab: BrowserTab, target: Str, y: F64) {
  tab.hover(target)
  tab.scroll_by(target, 0.0, top_of(tab, target) - y)
  wait(1s)
}

test "on a phone that's scrolled down to the board, a card stays in sight when it's asked about" {
  set_time_limit(120s)
  tab = open_puzzle(8)
  tab.resize(375, 667)
  scroll_page(tab, square("D4"), 220.0)
  tab.click(square("D4"))
  wait(1s)
  expect top_of(tab, square("D4")) == 220.0
  expect 220.0 < top_of(tab, css(".inspector h2")) < 600.0
}

// On these screens the reasons come and go between the board and the hand.
test "however a narrow page is scrolled, the board or the hand stays put when it's pressed" {
  set_time_limit(120s)
  (width, height) = each((375, 667), (844, 390), (768, 1024))
  tab = open_puzzle(8)
  tab.resize(width, height)
  presses = [
    (square("A2"), square("D4"), css(".board")),
    (square("C2"), square("D4"), css(".board")),
    (hand_card(1), square("D4"), css(".board")),
    (square("D4"), hand_card(1), css(".own")),
  ]

  for (earlier, target, part) in presses {
    for share in [0.1, 0.4, 0.7] {
      tab.press("escape")
      tab.click(earlier)
      scroll_page(tab, target, F64(height) * share)
      before = top_of(tab, part)
      tab.click(target)
      wait(1s)
      expect (top_of(tab, part) - before).abs() <= 1.0
    }
  }
}

test "in a laptop's window of 1440 by 900, the notes aren't cut off" {
  set_time_limit(120s)
  tab = open_puzzle(8)
  tab.resize(1440, 900)
  notes = tab.bounding_box(css(".notes"))
  expect notes.x + notes.width <= 1440.0
}

test "the page never has to be scrolled sideways, whatever the window's size" {
  set_time_limit(120s)
  tab = if each(true, false) { open_duel(none) } else { open_puzzle(8) }
  var too_wide = List<(Int, Int)>()
  for height in [500, 750, 900, 1300] {
    for width in 320..1700 by 37 {
      tab.resize(width, height)
      if tab.overflows_horizontally(css("html")) { too_wide.push((width, height)) }
    }
  }

  expect too_wide == []
}

// Whether the heading of the reasons, which gives the verdict, is in sight in their panel.
fn shows_the_verdict(tab: BrowserTab) -> Bool {
  top_of(tab, css(".inspector h2")) >= top_of(tab, css(".inspector"))
}

test "after one long chain is read to its end, the next is shown from its start" {
  set_time_limit(120s)
  tab = open_puzzle(8)
  tab.resize(1280, 550)
  tab.click(square("D4"))
  tab.scroll_by(css(".inspector"), 0.0, 1000.0)
  wait(1s)
  expect not shows_the_verdict(tab)
  tab.click(square("E4"))
  expect shows_the_verdict(tab)
}

test "each card's chain is shown from its start, wherever the last one was left" {
  set_time_limit(120s)
  index = each(6, 7, 8)
  (tab, board) = (open_puzzle(index + 1), puzzles[index].start().board)
  tab.resize(1280, 450)
  for name in all_squares.filter(start => not board.is_empty_at(start)).map(square_name) {
    tab.click(square(name))
    expect shows_the_verdict(tab)
    tab.scroll_by(css(".inspector"), 0.0, 1000.0)
    wait(1s)
  }
}

test "the longest notice is in sight in either mode, and covers neither the board nor the hand" {
  set_time_limit(120s)
  tab = open_save("not a save")
  tab.click(each("Duel", "Puzzles"))
  for (width, height) in [(320, 568), (375, 667), (844, 390), (768, 1024), (1280, 800)] {
    tab.resize(width, height)
    notice = tab.bounding_box(css(".notice"))
    expect notice.y >= 0.0 and notice.y + notice.height <= F64(height)
    expect not tab.overflows_horizontally(css("html"))
    for part in [".board", ".own"] { expect not notice.overlaps(tab.bounding_box(css(part))) }
  }
}

fn is_in_sight(tab: BrowserTab, target: Str, height: Int) -> Bool {
  box = tab.bounding_box(target)
  box.y >= -1.0 and box.y + box.height <= F64(height) + 1.0
}

test "clicking a move brings the board and the steps into sight, and stepping leaves them put" {
  set_time_limit(120s)
  tab = open_game(lost_game)
  for (width, height) in [(320, 568), (375, 667), (768, 1024), (1280, 600), (1440, 900)] {
    tab.resize(width, height)
    tab.click(move_numbered(2))
    wait(1s)
    before = top_of(tab, css(".steps"))
    for step in ["Back", "Start", "Forward", "Return to the game"] {
      for part in [".headline", ".board", ".steps"] { expect is_in_sight(tab, css(part), height) }
      expect not tab.bounding_box(css(".steps")).overlaps(tab.bounding_box(css(".board")))
      expect not tab.overflows_horizontally(css("html"))
      tab.click(step)
      wait(1s)
      expect top_of(tab, css(".steps")) == before
    }
  }
}

test "on a phone that's on its side, the steps are in sight with any part of the board" {
  set_time_limit(120s)
  tab = open_game(lost_game)
  tab.resize(844, 390)
  for name in ["A1", "C3", "E5"] {
    scroll_page(tab, square(name), 150.0)
    expect is_in_sight(tab, css(".steps"), 390)
  }
}

test "the list of moves uses all the room beside the board, and follows the shown move" {
  set_time_limit(120s)
  tab = open_game(lost_game)
  tab.resize(1280, 700)
  (list, steps) = (tab.bounding_box(css(".moves")), tab.bounding_box(css(".steps")))
  expect (list.y + list.height - steps.y - steps.height).abs() <= 4.0
  expect not is_in_sight(tab, move_numbered(1), 700)
  for step in ["Start", "Forward"] { tab.click(step) }
  wait(1s)
  expect is_in_sight(tab, move_numbered(1), 700)
}

test "the list follows the shown move on just those screens where it's beside the board" {
  set_time_limit(120s)
  (width, is_beside) = each((1060, false), (1061, true))
  tab = open_game(lost_game)
  tab.resize(width, 700)
  (board, list) = (tab.bounding_box(css(".board")), tab.bounding_box(css(".moves")))
  expect (list.x >= board.x + board.width) == is_beside
  tab.click("Start")
  wait(1s)
  expect is_in_sight(tab, move_numbered(1), 700) == is_beside
  expect is_in_sight(tab, css(".board"), 700)
}

test "a review's marks are inside the list, and its advice is in sight with the board" {
  set_time_limit(120s)
  (width, height) = each((375, 667), (1280, 640))
  tab = on_a_screen(Progress { duel: lost_game }, width, height, has_touch: width < 1000)
  for target in ["Review the game", "Move 7 cost 1"] {
    tab.click(target)
    wait(1s)
    for part in [".board", ".steps", ".slot.advised", ".advice"] {
      expect is_in_sight(tab, css(part), height)
    }

    expect not tab.overflows_horizontally(css(".history"))
  }

  tab.resize(320, 568)
  for part in ["html", ".steps", ".history"] { expect not tab.overflows_horizontally(css(part)) }
}

test "Copy link and its answer are in sight, cover no control, and move nothing" {
  set_time_limit(120s)
  tab = on_a_screen(none, 320, 568, has_touch: each(true, false))
  for (width, height) in [(320, 568), (390, 800), (844, 390), (1061, 600), (1440, 900)] {
    tab.resize(width, height)
    before = top_of(tab, css(".board"))
    tab.tap("Copy link")
    expect top_of(tab, css(".board")) == before and not tab.overflows_horizontally(css("html"))
    for part in ["Copy link", css(".share b")] {
      box = tab.bounding_box(part)
      expect is_in_sight(tab, part, height) and box.x >= 0.0
      for other in ["Puzzles", "Rules", "Undo", "New game"] {
        expect not box.overlaps(tab.bounding_box(other))
      }
    }

    expect not tab.bounding_box("Copy link").overlaps(tab.bounding_box(css("h1 em")))
  }
}

test "a link's notice is in sight, and covers nothing" {
  set_time_limit(120s)
  tab = open_save("not a save")
  tab.visit("/#duel-00")
  for (width, height) in [(320, 568), (844, 390), (1280, 800)] {
    tab.resize(width, height)
    notice = tab.bounding_boxes(css(".notice"))[0]
    expect notice.y >= 0.0 and notice.y + notice.height <= F64(height)
    expect not tab.overflows_horizontally(css("html"))
    for part in [".masthead", ".notice + .notice", ".tabletop"] {
      expect not notice.overlaps(tab.bounding_box(css(part)))
    }
  }
}

test "a link that's pasted into a page that's scrolled down shows its board, or its notice" {
  set_time_limit(120s)
  (address, part) = each(("/#duel-00", ".notice"), (address_of(lost_game.up_to(19)), ".board"))
  tab = open_game(lost_game)
  tab.resize(375, 667)
  scroll_page(tab, move_numbered(1), 0.0)
  expect not is_in_sight(tab, css(".board"), 667)
  tab.visit(address)
  if part == ".board" { tab.click("Replace it and open") }
  wait(1s)
  expect is_in_sight(tab, css(part), 667)
}

test "choosing a mark on a phone keeps Play from here in sight, with the board and the advice" {
  set_time_limit(120s)
  tab = on_a_screen(Progress { duel: lost_game }, 390, 800, has_touch: each(true, false))
  for (target, heading) in [
    ("Review the game", "Move 19 of 24."), ("Move 13 cost 1", "Move 12 of 24."),
  ] {
    tab.tap(target)
    wait(1s)
    for part in [
      css(".headline strong", text: heading),
      "Play from here",
      css(".board"),
      css(".coach"),
    ] {
      expect is_in_sight(tab, part, 800)
    }
  }

  expect tab.has_text(css(".advice"), "on A4")
}

test "at a mark, the board comes first, then the advice, and then Play from here" {
  set_time_limit(120s)
  tab = open_game(lost_game)
  review(tab)
  for height in 620..=780 by 20 {
    tab.resize(390, height)
    tab.click("Move 13 cost 1")
    wait(1s)
    advice = tab.bounding_box(css(".advice"))
    for part in [css(".board"), css(".headline")] {
      if advice.y + advice.height - top_of(tab, part) > F64(height) { continue }
      expect is_in_sight(tab, part, height) and is_in_sight(tab, css(".advice"), height)
    }

    expect is_in_sight(tab, css(".board"), height)
  }
}

test "on a phone the board and the hand are both in sight, and a card is laid by two taps" {
  set_time_limit(120s)
  tab = on_a_screen(none, 375, 760)
  expect not tab.overflows_horizontally(css("html"))
  hand = tab.bounding_box(css(".own"))
  expect hand.y + hand.height <= 760.0
  tab.tap(hand_card(1))
  tab.tap(square("D3"))
  expect scores(tab) == "1-0"
}

test "a hint brings the board into sight, and the advice too if they both fit" {
  set_time_limit(120s)
  (height, do_both_fit) = each((667, true), (520, false))
  tab = on_a_screen(Progress { duel: lost_game.up_to(19) }, 375, height)
  scroll_page(tab, css(".board"), top_of(tab, css(".board")) - 500.0)
  expect not is_in_sight(tab, css(".board"), height)
  tab.tap("Hint")
  wait(1s)
  expect is_in_sight(tab, css(".board"), height)
  expect is_in_sight(tab, css(".advice"), height) == do_both_fit
}

// Taps a card, scrolls just far enough to reach its Flip button, and presses that.
fn reach_down_and_flip(tab: BrowserTab, name: Str, height: Int) {
  tab.tap(square(name))
  button = "Flip {name}"
  scroll_page(tab, button, F64(height) - tab.bounding_box(button).height)
  tab.tap(button)
}

test "on a phone, a flip's shout is in sight with the board, the line above it and the hand" {
  set_time_limit(120s)
  tab = on_a_screen(Progress { duel: lost_game.up_to(19) }, 375, 667)
  reach_down_and_flip(tab, "A3", 667)
  news = css(".headline p", text: "You flipped A3: true.")
  for part in [square("A2", ".shout"), css(".board"), css(".headline"), news, css(".own")] {
    expect is_in_sight(tab, part, 667)
  }

  // Text that's just for a screen reader is a pixel wide.
  expect tab.bounding_box(news).width > 100.0
}

test "on a phone, a puzzle's result and Next puzzle are in sight with the board" {
  set_time_limit(120s)
  (width, height) = each((375, 667), (390, 800))
  tab = on_a_screen(
    Progress { mode: :puzzles, puzzle: Record { setup: :puzzle(4) } },
    width,
    height,
  )
  reach_down_and_flip(tab, "B3", height)
  for target in [hand_card(1), square("A2")] { tab.tap(target) }
  for part in [css(".board"), css(".headline strong", text: "You win, 2 to 1."), "Next puzzle"] {
    expect is_in_sight(tab, part, height)
  }
}

// Checks what's in sight after a move on the named square, made while the line above the board was
// `before` pixels from the top of the window.
fn expect_to_see_the_move(tab: BrowserTab, name: Str, before: F64, height: Int) {
  (line, board) = (tab.bounding_box(css(".middle")), tab.bounding_box(css(".board")))
  steps = tab.bounding_box(css(".steps"))
  hand = if tab.is_visible(css(".own")) { tab.bounding_box(css(".own")) } else { board }

  // The steps stick to the foot of the window, so the board needs room for them too.
  foot = board.y + board.height + steps.height
  choices = [
    (min(line.y, hand.y), max(foot, hand.y + hand.height)),
    (line.y, foot),
    (board.y, foot),
  ]

  if choices.first_where(((top, bottom)) => bottom - top <= F64(height)) is some((top, bottom)) {
    expect top >= -1.0 and bottom <= F64(height) + 1.0

    // A page that has lost its hands may be too short to stay where it was.
    whole = tab.bounding_box(css("html"))
    room_below = whole.y + whole.height - F64(height)
    moved = line.y - max(before, line.y - room_below)
    if top - moved >= 0.0 and bottom - moved <= F64(height) { expect moved.abs() < 1.0 }
  } else {
    expect board.y <= 1.0 and foot >= F64(height) - 1.0
  }

  card = tab.bounding_box(square(name))
  expect card.y >= -1.0 and card.y + card.height <= steps.y + 1.0
}

test "however the page is scrolled, a move shows all that fits, and scrolls only if it has to" {
  set_time_limit(120s)

  // On the three shortest of these, there's no room for the hand, then the line, and then the
  // board.
  (width, height) = each((375, 667), (375, 520), (375, 430), (844, 390), (768, 1024), (1280, 560))

  // This flips a card in the top row, lays one in the bottom row, or lays the last card.
  (count, first, last, name) = each(
    (19, square("A1"), "Flip A1", "A1"),
    (19, hand_card(1), square("A5"), "A5"),
    (23, hand_card(2), square("E5"), "E5"),
  )
  tab = open_game(friends_game.up_to(count))
  tab.resize(width, height)
  tab.set_frame_rate(4)
  for y in [-350.0, -20.0, 10.0, 50.0, 300.0] {
    tab.click(first)
    tab.focus(last)
    scroll_page(tab, css(".headline"), y)
    before = tab.bounding_box(css(".middle")).y
    tab.press("enter")
    expect_to_see_the_move(tab, name, before, height)
    tab.press("ctrl+z")
  }
}

test "the page doesn't scroll for the opponent's move, or for one that's made in another tab" {
  set_time_limit(120s)
  is_opponents = each(true, false)
  duel = if is_opponents { lost_game } else { friends_game }
  tab = on_a_screen(Progress { duel: duel.up_to(14) }, 375, 667)
  lay(tab, 1, "B2")
  scroll_page(tab, square("C3"), 0.0)
  before = top_of(tab, css(".board"))
  if not is_opponents {
    other = open_tab("/")
    flip(other, "B3")
    lay(other, 2, "D5")
  }

  wait(20s)
  expect move_count(tab) == 17
  expect before < 0.0 and top_of(tab, css(".board")) == before
}
