#!/usr/bin/env python3
"""A tab that's slow to work out the page's move mustn't save over what was done meanwhile.

A busy tab goes on seeing the save as it last was. Thinking takes no time in a page test, so this
needs two real tabs. It holds one still, just as it starts to think, and plays on in the other.
"""
import json, threading, time

from browser import FIRST_CARD, SAVE_KEY, Site, button, open_browser, square

# Blue has laid D3, and the Skeptic has yet to answer.
SAVE = {"duel": {"setup": {"duel": [5, "blue", "skeptic"]}, "moves": [{"lay": [0, 13]}]}}

# When the page's first pause ends, this blocks the tab until the server answers.
SLOW_START = f"""
  localStorage.setItem("{SAVE_KEY}", JSON.stringify({json.dumps(SAVE)}));
  const setTimer = setTimeout;
  window.setTimeout = (work, delay) => setTimer(() => {{
    if (delay >= 500 && !window.wasHeld) {{
      window.wasHeld = true;
      const request = new XMLHttpRequest();
      request.open("POST", "/hold", false);
      request.send();
    }}
    work();
  }}, delay);
"""

# Each way to change the save: what to click, and how many cards are then on the board.
DEEDS = {
    "lay a card": ([FIRST_CARD, square("A1")], 4),
    "undo": ([button("Undo")], 0),
    "deal again": ([button("New game"), button("Deal")], 0),
    "solve a puzzle": ([button("Puzzles"), button("Puzzle 3"), FIRST_CARD, square("B2")], 6),
}

is_held, is_released = threading.Event(), threading.Event()


class HoldingSite(Site):
    def do_POST(self):
        is_held.set()
        is_released.wait(120)
        self.send_response(204)
        self.end_headers()


def wait_for_cards(tab, count):
    tab.wait_for_value("findAll('.laid').length", count)


def saved(tab):
    return tab.evaluate(f"localStorage.getItem('{SAVE_KEY}')")


def is_kept(clicks, cards):
    is_held.clear()
    is_released.clear()
    slow = browser.open_tab(SLOW_START)
    assert is_held.wait(30), "the slow tab never began to think"

    quick = browser.open_tab()
    wait_for_cards(quick, 2)
    for target in clicks:
        quick.click(target)
    wait_for_cards(quick, cards)
    newest = saved(quick)

    is_released.set()
    time.sleep(3)
    saves = [saved(slow), saved(quick)]
    for tab in [slow, quick]:
        tab.call("Page.close")
    return saves == [newest, newest]


with open_browser(HoldingSite) as browser:
    try:
        lost = [deed for deed, (clicks, cards) in DEEDS.items() if not is_kept(clicks, cards)]
        assert not lost, f"the slow tab saved over these: {lost}"
    finally:
        is_released.set()
