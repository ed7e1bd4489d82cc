#!/usr/bin/env python3
"""A bubble is seen to come up on the built site, with or without reduced motion.

That's all that shows a shout which is repeated word for word. Page tests run without animations, so
lawn.tests can only show that the bubble is a new element.
"""
import http.server
import json
import os
import pathlib
import queue
import shutil
import signal
import subprocess
import tempfile
import threading

SITE = pathlib.Path(os.environ["SITE"])

# Reports on the first bubble that the welcome screen draws.
PROBE = b"""
new MutationObserver((_, observer) => {
  const bubble = document.querySelector(".shouts li");
  if (!bubble) return;
  observer.disconnect();
  const animations = bubble.getAnimations().map(({ effect }) => (
    { ms: effect.getTiming().duration, from: effect.getKeyframes()[0] }
  ));
  const is_reduced = matchMedia("(prefers-reduced-motion: reduce)").matches;
  fetch("/report", { method: "POST", body: JSON.stringify({ is_reduced, animations }) });
}).observe(document, { childList: true, subtree: true });
"""

reports = queue.Queue()


class SiteWithProbe(http.server.SimpleHTTPRequestHandler):
    def __init__(self, *args):
        super().__init__(*args, directory=SITE)

    def reply(self, content_type, body):
        self.send_response(200)
        self.send_header("Content-Type", content_type)
        self.end_headers()
        self.wfile.write(body)

    def do_GET(self):
        if self.path == "/":
            page = (SITE / "index.html").read_bytes()
            self.reply("text/html", page.replace(b"</title>", b'</title><script src="/probe.js"></script>'))
        elif self.path == "/probe.js":
            self.reply("text/javascript", PROBE)
        else:
            super().do_GET()

    def do_POST(self):
        body = self.rfile.read(int(self.headers["Content-Length"]))
        self.reply("text/plain", b"")
        reports.put(json.loads(body))

    def log_message(self, *_):
        pass


def report_from_chromium(address, flag):
    chromium = os.environ.get("CHROME") or os.environ.get("CHROME_PATH") or shutil.which("chromium")
    assert chromium, "Put chromium on the PATH, or set CHROME_PATH."
    flags = ["--headless", "--disable-background-networking", flag]
    if os.geteuid() == 0:
        flags.append("--no-sandbox")  # Chromium won't start as root without this.
    with tempfile.TemporaryDirectory(ignore_cleanup_errors=True) as profile:
        browser = subprocess.Popen(
            [chromium, *flags, f"--user-data-dir={profile}", address],
            stdout=subprocess.DEVNULL, stderr=subprocess.DEVNULL, start_new_session=True,
        )
        try:
            return reports.get(timeout=60)
        finally:
            os.killpg(browser.pid, signal.SIGKILL)
            browser.wait()


server = http.server.ThreadingHTTPServer(("127.0.0.1", 0), SiteWithProbe)
threading.Thread(target=server.serve_forever, daemon=True).start()

for is_reduced, flag in [(False, "--force-prefers-no-reduced-motion"), (True, "--force-prefers-reduced-motion")]:
    report = report_from_chromium(f"http://127.0.0.1:{server.server_port}/", flag)
    assert report["is_reduced"] == is_reduced, report
    assert any(it["ms"] >= 100 and it["from"].get("opacity") == "0" for it in report["animations"]), report
    assert not (is_reduced and any("scale" in it["from"] for it in report["animations"])), report
