#!/usr/bin/env python3
"""A tab that's slow to work out the page's move mustn't save over what was done meanwhile.

A busy tab goes on seeing the save as it last was. Thinking takes no time in a page test, so this
needs two real tabs. It holds one still, just as it starts to think, and plays on in the other.
"""
import functools, http.server, json, os, shutil, subprocess, sys, tempfile, threading, time

SAVE_KEY = "cards-that-call-liar"

# Blue has laid D3, and the Skeptic has yet to answer.
SAVE = {"duel": {"setup": {"duel": [5, "blue", "skeptic"]}, "moves": [{"lay": [0, 13]}]}}

# When the page's first pause ends, this blocks the tab until the server answers.
SLOW_START = f"""
  localStorage.setItem("{SAVE_KEY}", JSON.stringify({json.dumps(SAVE)}));
  const setTimer = setTimeout;
  window.setTimeout = (work, delay) => setTimer(() => {{
    if (delay >= 500 && !window.wasHeld) {{
      window.wasHeld = true;
      const request = new XMLHttpRequest();
      request.open("POST", "/hold", false);
      request.send();
    }}
    work();
  }}, delay);
"""

# Each way to change the save: what to click, and how many cards are then on the board.
DEEDS = {
    "lay a card": ([".slot:enabled", "#square-0"], 4),
    "undo": ([".commands button:nth-child(2)"], 0),
    "deal again": ([".commands button:last-child", "dialog .primary"], 0),
    "solve a puzzle": (["[role=tab] + *", "nav :nth-child(3)", ".slot", "#square-6"], 6),
}

is_held, is_released = threading.Event(), threading.Event()


class Site(http.server.SimpleHTTPRequestHandler):
    def do_POST(self):
        is_held.set()
        is_released.wait(120)
        self.send_response(204)
        self.end_headers()

    def log_message(self, *_):
        pass


def call(method, tab=None, **params):
    """Sends one command of the DevTools protocol, and skips the events before its answer."""
    command = {"id": 1, "method": method, "params": params} | ({"sessionId": tab} if tab else {})
    browser.stdin.write(json.dumps(command).encode() + b"\0")
    browser.stdin.flush()
    while True:
        reply = json.loads(b"".join(iter(lambda: browser.stdout.read(1) or b"\0", b"\0")))
        if "id" in reply:
            return reply["result"]


def open_tab(first_script=""):
    target = call("Target.createTarget", url="about:blank", newWindow=True)["targetId"]
    tab = call("Target.attachToTarget", targetId=target, flatten=True)["sessionId"]
    call("Page.enable", tab)
    call("Page.addScriptToEvaluateOnNewDocument", tab, source=first_script)
    call("Page.navigate", tab, url=f"http://127.0.0.1:{server.server_port}/")
    return tab


def evaluate(tab, code):
    return call("Runtime.evaluate", tab, expression=code, returnByValue=True)["result"].get("value")


def wait_for_cards(tab, count):
    for _ in range(300):
        if evaluate(tab, "document.querySelectorAll('.laid').length") == count:
            return
        time.sleep(0.1)
    sys.exit(f"the board never had {count} cards")


def saved(tab):
    return evaluate(tab, f"localStorage.getItem('{SAVE_KEY}')")


def is_kept(clicks, cards):
    is_held.clear()
    is_released.clear()
    slow = open_tab(SLOW_START)
    assert is_held.wait(30), "the slow tab never began to think"

    quick = open_tab()
    wait_for_cards(quick, 2)
    for target in clicks:
        evaluate(quick, f"document.querySelector('{target}').click()")
    wait_for_cards(quick, cards)
    newest = saved(quick)

    is_released.set()
    time.sleep(3)
    saves = [saved(slow), saved(quick)]
    for tab in [slow, quick]:
        call("Page.close", tab)
    return saves == [newest, newest]


handler = functools.partial(Site, directory=os.environ["SITE"])
server = http.server.ThreadingHTTPServer(("127.0.0.1", 0), handler)
threading.Thread(target=server.serve_forever, daemon=True).start()

chromium = os.environ.get("CHROME_PATH") or shutil.which("chromium") or sys.exit("no Chromium")
with tempfile.TemporaryDirectory(ignore_cleanup_errors=True) as profile:
    # Chromium takes commands on descriptor 3, and answers on 4. It opens only this site, and its
    # own sandbox won't start in a container.
    flags = ["--headless", "--no-sandbox", "--remote-debugging-pipe", f"--user-data-dir={profile}"]
    browser = subprocess.Popen(
        ["sh", "-c", 'exec "$@" 3<&0 4>&1 >/dev/null 2>&1', "sh", chromium, *flags],
        stdin=subprocess.PIPE,
        stdout=subprocess.PIPE,
    )
    try:
        lost = [deed for deed, (clicks, cards) in DEEDS.items() if not is_kept(clicks, cards)]
        assert not lost, f"the slow tab saved over these: {lost}"
    finally:
        is_released.set()
        browser.terminate()
        browser.wait()
