"""Drives the built page in a real Chromium, for the scripts beside this file."""
import fcntl
import functools
import http.server
import json
import os
import select
import shutil
import signal
import subprocess
import sys
import threading
import time

CHROMIUM = (
    os.environ.get("CHROME")
    or os.environ.get("CHROME_PATH")
    or next(filter(None, map(shutil.which, ["chromium", "chrome-headless-shell", "google-chrome"])), None)
)


def wait_for(look, is_right, complaint, seconds=60, pause=0.02):
    """Looks until what's seen is right, and returns that. At the deadline, it complains of what it last saw."""
    deadline = time.monotonic() + seconds
    while not is_right(seen := look()):
        assert time.monotonic() < deadline, complaint(seen)
        time.sleep(pause)
    return seen


class Browser:
    """Chromium, which is killed, and never closed, at the end of a `with`."""

    def __init__(self, profile):
        # Chromium takes commands from descriptor 3, and answers on 4.
        (its_input, self.commands), (self.answers, its_output) = os.pipe(), os.pipe()
        ends = [fcntl.fcntl(end, fcntl.F_DUPFD, 10) for end in (its_input, its_output)]
        self.process = subprocess.Popen(
            [CHROMIUM, "--headless", "--no-sandbox", "--remote-debugging-pipe", f"--user-data-dir={profile}"],
            preexec_fn=lambda: (os.dup2(ends[0], 3), os.dup2(ends[1], 4)),
            close_fds=False,
            start_new_session=True,
            stderr=subprocess.DEVNULL,
        )
        for end in [its_input, its_output, *ends]:
            os.close(end)
        self.unread, self.calls, self.events = b"", 0, []

    def __enter__(self):
        return self

    def __exit__(self, *_):
        os.killpg(self.process.pid, signal.SIGKILL)
        self.process.wait()

    def call(self, method, **params):
        self.calls += 1
        command = {"id": self.calls, "method": method, "params": params}
        if "sessionId" in params:
            command["sessionId"] = params.pop("sessionId")
        os.write(self.commands, json.dumps(command).encode() + b"\0")
        while True:
            while b"\0" not in self.unread:
                assert select.select([self.answers], [], [], 60)[0], f"Chromium hasn't answered {method} {params}"
                self.unread += os.read(self.answers, 65536) or sys.exit("Chromium has stopped")
            message, self.unread = self.unread.split(b"\0", 1)
            if json.loads(message).get("id") == self.calls:
                return json.loads(message).get("result", {})
            self.events.append(json.loads(message))

    def wait_for_event(self, method):
        def first_event():
            # Events are read only on the way to an answer.
            self.call("Browser.getVersion")
            return next((it for it in self.events if it.get("method") == method), None)

        event = wait_for(first_event, bool, lambda _: f"there has been no {method}", pause=0.01)
        self.events.remove(event)
        return event["params"]


class Tab:
    """The page, in a window and a process of its own."""

    def __init__(self, browser):
        self.browser = browser
        target = browser.call("Target.createTarget", url=address, newWindow=True)
        self.session = browser.call("Target.attachToTarget", flatten=True, **target)
        self.call("Page.enable")

        # A page that Chromium takes to be behind another gets no frames.
        self.call("Emulation.setFocusEmulationEnabled", enabled=True)
        self.wait_until("document.querySelector('.badge')")

    def call(self, method, **params):
        return self.browser.call(method, **params, **self.session)

    def run(self, expression):
        answer = self.call("Runtime.evaluate", expression=expression, returnByValue=True)
        assert "exceptionDetails" not in answer, answer
        return answer.get("result", {}).get("value")

    def on_element(self, selector, code):
        return self.run(f"document.querySelector({json.dumps(selector)})?.{code}")

    def click(self, label):
        self.wait_until(button(label))
        self.run(f"{button(label)}.click()")

    def reload(self):
        self.run("window.isOld = true; location.reload()")
        self.wait_until("!window.isOld && document.querySelector('.badge')")

    def wait_until(self, condition):
        wait_for(lambda: self.run(f"!!({condition})"), bool, lambda _: f"it never came true that {condition}")

    def expect_text(self, selector, text):
        wait_for(
            lambda: self.on_element(selector, "textContent"),
            lambda shown: shown == text,
            lambda shown: f"{selector} shows {shown}, and should show {text}",
            seconds=30,
            pause=0.1,
        )


def button(label):
    """JavaScript for the button that has this label."""
    name = "it.ariaLabel ?? it.textContent.trim()"
    return f"[...document.querySelectorAll('button')].find(it => ({name}) == {json.dumps(label)})"


if not CHROMIUM:
    sys.exit("This needs Chromium, as the page's tests do.")

# Scripts are started side by side, but these go by the clock, so each waits to have the machine to itself.
this_file = open(__file__)
fcntl.flock(this_file, fcntl.LOCK_EX)

files = functools.partial(http.server.SimpleHTTPRequestHandler, directory=os.environ["SITE"])
http.server.SimpleHTTPRequestHandler.log_message = lambda *_: None
server = http.server.ThreadingHTTPServer(("127.0.0.1", 0), files)
threading.Thread(target=server.serve_forever, daemon=True).start()
address = f"http://127.0.0.1:{server.server_port}/"
