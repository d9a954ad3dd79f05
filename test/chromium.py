"""Drives the built page in a real Chromium, for the scripts beside this file."""
import fcntl
import functools
import http.server
import json
import os
import shutil
import signal
import subprocess
import sys
import threading
import time

CHROMIUM = (
    os.environ.get("CHROME")
    or os.environ.get("CHROME_PATH")
    or next(filter(None, map(shutil.which, ["chromium", "chrome-headless-shell", "google-chrome"])), None)
)


class Browser:
    """Chromium with the page open. It's killed, and never closed, at the end of a `with`."""

    def __init__(self, profile, address):
        # Chromium takes commands from descriptor 3, and answers on 4.
        (its_input, self.commands), (self.answers, its_output) = os.pipe(), os.pipe()
        ends = [fcntl.fcntl(end, fcntl.F_DUPFD, 10) for end in (its_input, its_output)]
        self.process = subprocess.Popen(
            [CHROMIUM, "--headless", "--no-sandbox", "--remote-debugging-pipe", f"--user-data-dir={profile}"],
            preexec_fn=lambda: (os.dup2(ends[0], 3), os.dup2(ends[1], 4)),
            close_fds=False,
            start_new_session=True,
            stderr=subprocess.DEVNULL,
        )
        for end in [its_input, its_output, *ends]:
            os.close(end)
        self.address, self.unread, self.session, self.calls = address, b"", {}, 0
        self.events = []

    def __enter__(self):
        target = self.call("Target.createTarget", url=self.address)
        self.session = self.call("Target.attachToTarget", flatten=True, **target)
        return self

    def __exit__(self, *_):
        os.killpg(self.process.pid, signal.SIGKILL)
        self.process.wait()

    def call(self, method, **params):
        self.calls += 1
        command = {"id": self.calls, "method": method, "params": params, **self.session}
        os.write(self.commands, json.dumps(command).encode() + b"\0")
        while True:
            while b"\0" not in self.unread:
                self.unread += os.read(self.answers, 65536) or sys.exit("Chromium has stopped")
            message, self.unread = self.unread.split(b"\0", 1)
            if json.loads(message).get("id") == self.calls:
                return json.loads(message).get("result", {})
            self.events.append(json.loads(message))

    def on_element(self, selector, code):
        expression = f"document.querySelector({json.dumps(selector)})?.{code}"
        return self.call("Runtime.evaluate", expression=expression).get("result", {}).get("value")

    def click(self, label):
        self.on_element(f'[aria-label="{label}"]', "click()")

    def expect_text(self, selector, text):
        deadline = time.monotonic() + 30
        while (shown := self.on_element(selector, "textContent")) != text:
            if time.monotonic() > deadline:
                sys.exit(f"{selector} shows {shown}, and should show {text}")
            time.sleep(0.1)


if not CHROMIUM:
    sys.exit("This needs Chromium, as the page's tests do.")

files = functools.partial(http.server.SimpleHTTPRequestHandler, directory=os.environ["SITE"])
http.server.SimpleHTTPRequestHandler.log_message = lambda *_: None
server = http.server.ThreadingHTTPServer(("127.0.0.1", 0), files)
threading.Thread(target=server.serve_forever, daemon=True).start()
address = f"http://127.0.0.1:{server.server_port}/"
