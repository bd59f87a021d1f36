#!/usr/bin/env python3
"""A review has to think off the page's own thread, and still finish if it can't.

A page test has no workers, so this needs a real tab. It doesn't watch the clock. It holds back the
worker's script, and sees that the review waits for it while the page goes on answering.
"""
import json, threading, time

from browser import SAVE_KEY, Site, open_browser

# The lost game of site/src/helpers.tests. A pair is a slot and a square, and a number is a flip.
MOVES = [
    [0, 13], [0, 3], [0, 11], [1, 10], [0, 17], [1, 9], [0, 0], [2, 21], [0, 1], [1, 5], [0, 12],
    [1, 14], [0, 4], [1, 15], [0, 6], 11, [1, 23], [0, 2], [0, 22], [0, 7], [0, 19], [0, 20], 17,
    [1, 24],
]
DUEL = {
    "setup": {"duel": [5, "blue", "skeptic"]},
    "moves": [{"flip" if isinstance(move, int) else "lay": move} for move in MOVES],
}
START = f"localStorage['{SAVE_KEY}'] = JSON.stringify({json.dumps({'duel': DUEL})})"
MARKS = ["cost 2"] * 2 + ["cost 1"] * 6

is_asked_for, is_released, is_missing = threading.Event(), threading.Event(), threading.Event()


class HoldingSite(Site):
    def do_GET(self):
        if self.headers["Sec-Fetch-Dest"] == "worker":
            is_asked_for.set()
            is_released.wait(120)
            if is_missing.is_set():
                return self.send_error(404)
        super().do_GET()


def texts(tab, target):
    code = f"[...document.querySelectorAll('{target}')].map(each => each.textContent)"
    return browser.evaluate(tab, code)


def wait_for(tab, target, wanted):
    for _ in range(900):
        if texts(tab, target) == wanted:
            return
        time.sleep(0.1)
    raise TimeoutError(f"{target} has {texts(tab, target)}, and not {wanted}")


def click(tab, target):
    browser.evaluate(tab, f"document.querySelector('{target}').click()")


def review():
    is_asked_for.clear()
    is_released.clear()
    tab = browser.open_tab(START)
    wait_for(tab, ".coach button", ["Review the game"])
    click(tab, ".coach button")
    assert is_asked_for.wait(30), "the review didn't start a worker"

    click(tab, "#move-3 .move")
    wait_for(tab, ".headline strong", ["Move 3 of 24."])
    assert texts(tab, ".coach label") == ["Reviewing turn 1 of 11…"], "it didn't wait for its worker"
    is_released.set()
    wait_for(tab, ".cost", MARKS)


for should_fail in [False, True]:
    if should_fail:
        is_missing.set()
    with open_browser(HoldingSite) as browser:
        try:
            review()
        finally:
            is_released.set()
