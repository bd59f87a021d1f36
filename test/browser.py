"""The built page in a real Chromium, for the scripts beside this file."""
import contextlib, functools, http.server, json, os, shutil, subprocess, sys, tempfile, threading

SAVE_KEY = "cards-that-call-liar"


class PageLeft(Exception):
    """The tab went to another page before it could answer."""


class Site(http.server.SimpleHTTPRequestHandler):
    def log_message(self, *_):
        pass


class Browser:
    def __init__(self, process, address):
        self.process, self.address = process, address

    def call(self, method, tab=None, **params):
        """Sends one command of the DevTools protocol, and skips the events before its answer."""
        command = {"id": 1, "method": method, "params": params}
        if tab:
            command["sessionId"] = tab
        self.process.stdin.write(json.dumps(command).encode() + b"\0")
        self.process.stdin.flush()
        while True:
            reply = json.loads(b"".join(iter(lambda: self.process.stdout.read(1) or b"\0", b"\0")))
            if "error" in reply:
                message = reply["error"]["message"]
                raise (PageLeft if "navigated" in message else RuntimeError)(message)
            if "id" in reply:
                return reply["result"]

    def open_tab(self, first_script=""):
        target = self.call("Target.createTarget", url="about:blank", newWindow=True)["targetId"]
        tab = self.call("Target.attachToTarget", targetId=target, flatten=True)["sessionId"]
        self.call("Page.enable", tab)
        self.call("Page.addScriptToEvaluateOnNewDocument", tab, source=first_script)
        self.call("Page.navigate", tab, url=self.address)
        return tab

    def evaluate(self, tab, code):
        options = {"returnByValue": True, "awaitPromise": True}
        try:
            reply = self.call("Runtime.evaluate", tab, expression=code, **options)
        except PageLeft:
            # The code is meant for the page that's loading.
            reply = self.call("Runtime.evaluate", tab, expression=code, **options)
        return reply["result"].get("value")


@contextlib.contextmanager
def open_browser(site=Site):
    handler = functools.partial(site, directory=os.environ["SITE"])
    server = http.server.ThreadingHTTPServer(("127.0.0.1", 0), handler)
    threading.Thread(target=server.serve_forever, daemon=True).start()

    chromium = os.environ.get("CHROME_PATH") or shutil.which("chromium") or sys.exit("no Chromium")
    with tempfile.TemporaryDirectory(ignore_cleanup_errors=True) as profile:
        # Chromium takes commands on descriptor 3, and answers on 4. It opens only this site, and
        # its own sandbox won't start in a container.
        flags = ["--headless", "--no-sandbox", "--remote-debugging-pipe"]
        flags.append(f"--user-data-dir={profile}")
        process = subprocess.Popen(
            ["sh", "-c", 'exec "$@" 3<&0 4>&1 >/dev/null 2>&1', "sh", chromium, *flags],
            stdin=subprocess.PIPE,
            stdout=subprocess.PIPE,
        )
        try:
            yield Browser(process, f"http://127.0.0.1:{server.server_port}/")
        finally:
            process.terminate()
            process.wait()
