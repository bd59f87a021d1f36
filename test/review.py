#!/usr/bin/env python3
"""A review has to think off the page's own thread, and still finish if it can't.

A page test has no workers, so this needs a real tab. It doesn't watch the clock. It holds back the
worker's script, and sees that the review waits for it while the page goes on answering.
"""
import threading

from browser import Site, button, open_browser
from games import LOST_GAME

MARKS = ["cost 2"] * 2 + ["cost 1"] * 6

is_asked_for, is_released, is_missing = threading.Event(), threading.Event(), threading.Event()


class HoldingSite(Site):
    def do_GET(self):
        if self.headers["Sec-Fetch-Dest"] == "worker":
            is_asked_for.set()
            is_released.wait(120)
            if is_missing.is_set():
                return self.send_error(404)
        super().do_GET()


def review():
    is_asked_for.clear()
    is_released.clear()
    tab = browser.open_tab(link=LOST_GAME)
    tab.click(button("Review the game"))
    assert is_asked_for.wait(30), "the review didn't start a worker"

    tab.click("#move-3 .move")
    tab.wait_for_texts(".headline strong", ["Move 3 of 24."])
    assert tab.texts(".coach label") == ["Reviewing turn 1 of 11…"], "it didn't wait for its worker"
    is_released.set()
    tab.wait_for_texts(".cost", MARKS, seconds=90)


for should_fail in [False, True]:
    if should_fail:
        is_missing.set()
    with open_browser(HoldingSite) as browser:
        try:
            review()
        finally:
            is_released.set()
