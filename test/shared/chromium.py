"""Opens the built page in Chromium, for the scripts that test it."""
import http.server
import json
import os
import queue
import shutil
import subprocess
import tempfile
import threading
from pathlib import Path

SITE = Path(os.environ["SITE"])
CHROMIUM = (os.environ.get("CHROME") or os.environ.get("CHROME_PATH")
            or next(filter(None, map(shutil.which, ["chromium", "chrome", "google-chrome"]))))


def report_from(script, link, timeout=120):
    """Opens the tune in this link, with a script that runs before the page's own. Returns the JSON
    that the script posts."""
    reports = queue.Queue()

    class Handler(http.server.SimpleHTTPRequestHandler):
        def __init__(self, *arguments):
            super().__init__(*arguments, directory=SITE)

        def do_GET(self):
            if self.path == "/listener.js":
                self.reply("text/javascript", script)
            elif self.path.startswith("/?"):
                page = (SITE / "index.html").read_text("utf-8")
                self.reply("text/html", page.replace(
                    "<title>", '<script src="/listener.js"></script><title>', 1))
            else:
                super().do_GET()

        def do_POST(self):
            reports.put(json.loads(self.rfile.read(int(self.headers["Content-Length"]))))

        def reply(self, kind, text):
            self.send_response(200)
            self.send_header("Content-Type", f"{kind}; charset=utf-8")
            self.end_headers()
            self.wfile.write(text.encode())

        def log_message(self, *_):
            pass

    with http.server.ThreadingHTTPServer(("127.0.0.1", 0), Handler) as server, \
            tempfile.TemporaryDirectory(ignore_cleanup_errors=True) as profile:
        threading.Thread(target=server.serve_forever, daemon=True).start()
        # Chromium's sandbox can't start as root, and it loads nothing but this site.
        browser = subprocess.Popen(
            [CHROMIUM, "--headless", "--no-sandbox", "--disable-background-networking",
             "--autoplay-policy=no-user-gesture-required",
             f"--user-data-dir={profile}", f"http://127.0.0.1:{server.server_port}/?tune={link}"],
            stderr=subprocess.DEVNULL)
        try:
            report = reports.get(timeout=timeout)
        finally:
            browser.terminate()
            browser.wait()
            server.shutdown()

    assert "error" not in report, report["error"]
    return report
