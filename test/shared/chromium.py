"""Opens the built page in Chromium, for the scripts that test it."""
import contextlib
import http.server
import json
import os
import queue
import shutil
import subprocess
import tempfile
import threading
import time
from pathlib import Path

SITE = Path(os.environ["SITE"])
TOOLS = Path(__file__).with_name("page.js").read_text("utf-8")
CHROMIUM = (os.environ.get("CHROME") or os.environ.get("CHROME_PATH")
            or next(filter(None, map(shutil.which, ["chromium", "chrome", "google-chrome"]))))

# Chromium's sandbox can't start as root, and it loads nothing but this site.
COMMAND = [CHROMIUM, "--headless", "--no-sandbox", "--disable-background-networking"]


@contextlib.contextmanager
def serve(script, reports=None):
    """Serves the page with page.js and a script that run before its own, and gives its address."""

    class Handler(http.server.SimpleHTTPRequestHandler):
        def __init__(self, *arguments):
            super().__init__(*arguments, directory=SITE)

        def do_GET(self):
            if self.path == "/script.js":
                self.reply("text/javascript", f"{TOOLS}\n{script}")
            elif self.path.startswith("/?"):
                page = (SITE / "index.html").read_text("utf-8")
                self.reply("text/html", page.replace(
                    "<title>", '<script src="/script.js"></script><title>', 1))
            else:
                super().do_GET()

        def do_POST(self):
            reports.put(json.loads(self.rfile.read(int(self.headers["Content-Length"]))))

        def reply(self, kind, text):
            self.send_response(200)
            self.send_header("Content-Type", f"{kind}; charset=utf-8")
            self.end_headers()
            self.wfile.write(text.encode())

        def log_message(self, *_):
            pass

    with http.server.ThreadingHTTPServer(("127.0.0.1", 0), Handler) as server:
        threading.Thread(target=server.serve_forever, daemon=True).start()
        try:
            yield f"http://127.0.0.1:{server.server_port}/?"
        finally:
            server.shutdown()


class Tab:
    """A page that's worked through Chromium's DevTools protocol, so its input counts as a person's."""

    def __init__(self, browser):
        self.browser, self.session, self.unread, self.sent = browser, {}, b"", 0
        target = self.send("Target.createTarget", url="about:blank")
        self.session = self.send("Target.attachToTarget", **target, flatten=True)

    def send(self, method, **params):
        self.sent += 1
        message = {"id": self.sent, "method": method, "params": params, **self.session}
        self.browser.stdin.write(json.dumps(message).encode() + b"\0")
        while True:
            while b"\0" not in self.unread:
                more = self.browser.stdout.read(65536)
                assert more, "Chromium has gone"
                self.unread += more
            line, self.unread = self.unread.split(b"\0", 1)
            reply = json.loads(line)
            if reply.get("id") == self.sent:
                assert "error" not in reply, reply
                return reply["result"]

    def ask(self, expression):
        reply = self.send("Runtime.evaluate", expression=expression, returnByValue=True)
        assert "exceptionDetails" not in reply, reply
        return reply["result"].get("value")

    def wait_for(self, condition):
        deadline = time.monotonic() + 30
        while not self.ask(f"Boolean({condition})"):
            assert time.monotonic() < deadline, f"it never came true that {condition}"
            time.sleep(0.02)


@contextlib.contextmanager
def run_chromium(autoplay_policy):
    """Starts a new browser with this rule on when sound may start, and gives a blank tab."""
    with tempfile.TemporaryDirectory(ignore_cleanup_errors=True) as profile, \
            subprocess.Popen(
                # The protocol's pipes are files 3 and 4.
                ["sh", "-c", 'exec "$@" 3<&0 4>&1 >/dev/null 2>&1', "sh", *COMMAND,
                 f"--autoplay-policy={autoplay_policy}",
                 f"--user-data-dir={profile}", "--remote-debugging-pipe"],
                stdin=subprocess.PIPE, stdout=subprocess.PIPE, bufsize=0) as browser:
        try:
            yield Tab(browser)
        finally:
            browser.terminate()


@contextlib.contextmanager
def open_tab(script, width, height, is_phone):
    """Opens the page to be worked from Python, with the usual rule on when sound may start."""
    with serve(script) as address, run_chromium("document-user-activation-required") as tab:
        tab.send("Emulation.setDeviceMetricsOverride",
                 width=width, height=height, deviceScaleFactor=1, mobile=is_phone)
        tab.send("Emulation.setTouchEmulationEnabled", enabled=is_phone)
        tab.send("Page.navigate", url=address)
        tab.wait_for("document.querySelector('.picks li')")
        yield tab


def report_from(script, link, timeout=120):
    """Opens the tune in this link to be worked by the script, with sound allowed from the start.
    Returns the report that the script posts."""
    reports = queue.Queue()
    with serve(script, reports) as address, run_chromium("no-user-gesture-required") as tab:
        tab.send("Page.navigate", url=f"{address}tune={link}")
        report = reports.get(timeout=timeout)

    assert "error" not in report, report["error"]
    return report
