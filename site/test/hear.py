#!/usr/bin/env python3
"""Tickles the built page's eel in Chromium, and listens to the samples that it makes.

The page's own tests put a fake in the speaker's place, so this is what covers the Web Audio calls.
"""
import http.server
import json
import os
import queue
import shutil
import signal
import subprocess
import tempfile
import threading

RATE = 16000

TICKLE = "#tickle"
MUTE = "[aria-label='Turn the sound off']"
UNMUTE = "[aria-label='Turn the sound on']"

# The page gets an audio context that renders into memory, once all the buttons have been clicked.
# No bulb rings in the Hug trick.
LISTENER = b"""
const tape = new OfflineAudioContext(1, %d, %d);
window.AudioContext = function () { return tape; };
const poll = setInterval(async () => {
  const hug = [...document.querySelectorAll("[role=tab]")].find(tab => tab.innerText == "Hug");
  if (!hug) return;
  if (hug.ariaSelected != "true") return hug.click();
  clearInterval(poll);
  for (const button of await (await fetch("/buttons")).json()) {
    document.querySelector(button).click();
    await new Promise(done => setTimeout(done, 500));
  }
  const samples = (await tape.startRendering()).getChannelData(0);
  fetch("/heard", { method: "POST", body: JSON.stringify([...samples]) });
}, 100);
""" % (RATE, RATE)

heard = queue.Queue()


class Site(http.server.SimpleHTTPRequestHandler):
    def __init__(self, *args):
        super().__init__(*args, directory=os.environ["SITE"])

    def do_GET(self):
        if self.path == "/listener.js":
            self.reply("text/javascript", LISTENER)
        elif self.path == "/buttons":
            self.reply("application/json", json.dumps(self.server.buttons).encode())
        elif self.path == "/":
            with open(os.path.join(self.directory, "index.html"), "rb") as page:
                self.reply("text/html", page.read() + b'<script src="/listener.js"></script>')
        else:
            super().do_GET()

    def do_POST(self):
        heard.put(json.loads(self.rfile.read(int(self.headers["Content-Length"]))))
        self.reply("text/plain", b"")

    def reply(self, kind, body):
        self.send_response(200)
        self.send_header("Content-Type", kind)
        self.end_headers()
        self.wfile.write(body)

    def log_message(self, *_):
        pass


def record(*buttons):
    chromium = os.environ.get("CHROME_PATH") or shutil.which("chromium")
    assert chromium, "this needs Chromium, on PATH or at CHROME_PATH"
    server = http.server.ThreadingHTTPServer(("127.0.0.1", 0), Site)
    server.buttons = buttons
    threading.Thread(target=server.serve_forever, daemon=True).start()
    with tempfile.TemporaryDirectory(ignore_cleanup_errors=True) as profile:
        # It opens only this page, and its sandbox can't start in a container.
        flags = ["--headless", "--no-sandbox", "--disable-background-networking"]
        address = f"http://127.0.0.1:{server.server_port}/"
        command = [chromium, *flags, f"--user-data-dir={profile}", address]
        browser = subprocess.Popen(command, stderr=subprocess.DEVNULL, start_new_session=True)
        try:
            return heard.get(timeout=120)
        finally:
            os.killpg(browser.pid, signal.SIGKILL)
            browser.wait()


def pitch(samples):
    rises = [at for at in range(1, len(samples)) if samples[at - 1] < 0 <= samples[at]]
    return (len(rises) - 1) * RATE / (rises[-1] - rises[0])


samples = record(TICKLE)
loudest = max(abs(sample) for sample in samples)
assert 0.04 < loudest < 0.1, f"a giggle should be heard, and be gentle, but peaks at {loudest}"

# A giggle is G5, C6, A5 and D6, a note every 60 ms.
for place, expected in enumerate([784.0, 1046.5, 880.0, 1174.7]):
    start = round((0.06 * place + 0.01) * RATE)
    found = pitch(samples[start : start + round(0.03 * RATE)])
    assert abs(found / expected - 1) < 0.02, f"note {place} is at {found} Hz, not {expected}"

assert not any(samples[round(0.3 * RATE) :]), "the giggle should be over in 0.3 seconds"

assert not any(record(TICKLE, MUTE)), "notes that were still to come should go with the sound"

again = record(TICKLE, MUTE, UNMUTE, TICKLE)
difference = max(abs(now - first) for now, first in zip(again, samples))
assert difference < 0.001, "with the sound on again, only the new giggle should be heard"
