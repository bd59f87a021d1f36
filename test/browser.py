"""The built page in a real Chromium, for the scripts beside this file."""
import contextlib, functools, http.server, json, os, shutil, subprocess, sys, tempfile, threading
import time

SAVE_KEY = "cards-that-call-liar"

# Every page is given these. A target is a CSS selector, or what `button` returns.
FINDERS = """
  const findAll = target => target.label
    ? findAll(`${target.within} button`)
        .filter(each => (each.ariaLabel ?? each.textContent.trim()) == target.label)
    : [...document.querySelectorAll(target)];
  const find = target => findAll(target)[0];
"""

# The first card in the hand of whoever can play.
FIRST_CARD = ".slot:enabled"


def button(label, within="body"):
    return {"label": label, "within": within}


def square(name):
    return f"#square-{'ABCDE'.index(name[0]) + 5 * (int(name[1]) - 1)}"


def element(target):
    """The JavaScript for a target's first match."""
    return f"find({json.dumps(target)})"


def wait_until(read, wanted, what, seconds=30):
    for _ in range(seconds * 10):
        found = read()
        if found == wanted:
            return
        time.sleep(0.1)
    raise TimeoutError(f"{what} is {found}, and not {wanted}")


class PageLeft(Exception):
    """The tab went to another page before it could answer."""


class Site(http.server.SimpleHTTPRequestHandler):
    def log_message(self, *_):
        pass


class Browser:
    def __init__(self, process, address):
        self.process, self.address = process, address

    def call(self, method, session=None, **params):
        """Sends one command of the DevTools protocol, and skips the events before its answer."""
        command = {"id": 1, "method": method, "params": params}
        if session:
            command["sessionId"] = session
        self.process.stdin.write(json.dumps(command).encode() + b"\0")
        self.process.stdin.flush()
        while True:
            reply = json.loads(b"".join(iter(lambda: self.process.stdout.read(1) or b"\0", b"\0")))
            if "error" in reply:
                message = reply["error"]["message"]
                raise (PageLeft if "navigated" in message else RuntimeError)(message)
            if "id" in reply:
                return reply["result"]

    def open_tab(self, first_script="", link=""):
        """`first_script` runs before each page that the tab loads."""
        target = self.call("Target.createTarget", url="about:blank", newWindow=True)["targetId"]
        session = self.call("Target.attachToTarget", targetId=target, flatten=True)["sessionId"]
        tab = Tab(self, session)
        tab.call("Page.enable")
        tab.call("Page.addScriptToEvaluateOnNewDocument", source=FINDERS + first_script)
        tab.visit(link)
        return tab


class Tab:
    def __init__(self, browser, session):
        self.browser, self.session = browser, session

    def call(self, method, **params):
        return self.browser.call(method, self.session, **params)

    def evaluate(self, code):
        options = {"expression": code, "returnByValue": True, "awaitPromise": True}
        try:
            reply = self.call("Runtime.evaluate", **options)
        except PageLeft:
            # The code is meant for the page that's loading.
            reply = self.call("Runtime.evaluate", **options)
        return reply["result"].get("value")

    def visit(self, link):
        """This changes only the address of a page that's already open."""
        self.call("Page.navigate", url=self.browser.address + link)

    def set_screen(self, width, height, scale=1):
        screen = {"width": width, "height": height, "deviceScaleFactor": scale}
        self.call("Emulation.setDeviceMetricsOverride", mobile=width < 1000, **screen)

    def texts(self, target):
        return self.evaluate(f"findAll({json.dumps(target)}).map(each => each.textContent)")

    def wait_for_value(self, code, wanted):
        wait_until(lambda: self.evaluate(code), wanted, code)

    def wait_for_texts(self, target, wanted, seconds=30):
        wait_until(lambda: self.texts(target), wanted, target, seconds)

    def wait_for(self, target):
        self.wait_for_value(f"!!{element(target)}", True)

    def click(self, target):
        self.wait_for(target)
        self.evaluate(f"{element(target)}.click()")

    def press_enter_in(self, target):
        """Unlike `click`, this counts as a person's doing, which the clipboard insists on."""
        self.wait_for(target)
        self.evaluate(f"{element(target)}.focus()")
        key = {"key": "Enter", "text": "\r", "windowsVirtualKeyCode": 13}
        for kind in ["keyDown", "keyUp"]:
            self.call("Input.dispatchKeyEvent", type=kind, **key)


@contextlib.contextmanager
def open_browser(site=Site):
    handler = functools.partial(site, directory=os.environ["SITE"])
    server = http.server.ThreadingHTTPServer(("127.0.0.1", 0), handler)
    threading.Thread(target=server.serve_forever, daemon=True).start()

    chromium = os.environ.get("CHROME_PATH") or shutil.which("chromium") or sys.exit("no Chromium")
    with tempfile.TemporaryDirectory(ignore_cleanup_errors=True) as profile:
        # Chromium takes commands on descriptor 3, and answers on 4. It opens only this site, and
        # its own sandbox won't start in a container.
        flags = ["--headless", "--no-sandbox", "--remote-debugging-pipe"]
        flags.append(f"--user-data-dir={profile}")
        process = subprocess.Popen(
            ["sh", "-c", 'exec "$@" 3<&0 4>&1 >/dev/null 2>&1', "sh", chromium, *flags],
            stdin=subprocess.PIPE,
            stdout=subprocess.PIPE,
        )
        try:
            yield Browser(process, f"http://127.0.0.1:{server.server_port}/")
        finally:
            process.terminate()
            process.wait()
