#!/usr/bin/env python3
"""Earns three pegs in Chromium, kills it, and looks for the lines and pegs in the next one.

A page test can close a tab but can't kill a browser, so this drives one through its debugging pipe.
"""
import contextlib
import fcntl
import functools
import http.server
import json
import os
import signal
import subprocess
import sys
import tempfile
import threading
import time

CHROMIUM = os.environ.get("CHROME_PATH") or "chromium"
TIED = "[...document.querySelectorAll('.hook.tied')].map(it => it.textContent).sort().join(' ')"
PEGS = "document.querySelectorAll('.valley-card .earned').length"


class Files(http.server.SimpleHTTPRequestHandler):
    def log_message(self, *_):
        pass


class Browser:
    def __init__(self, profile):
        (its_input, self.requests), (replies, its_output) = os.pipe(), os.pipe()

        # Chromium reads from descriptor 3 and writes to 4, so its ends are first moved clear of those.
        ends = [fcntl.fcntl(end, fcntl.F_DUPFD, 10) for end in (its_input, its_output)]
        self.process = subprocess.Popen(
            [CHROMIUM, "--headless", "--no-sandbox", "--disable-background-networking",
             "--remote-debugging-pipe", f"--user-data-dir={profile}"],
            preexec_fn=lambda: (os.dup2(ends[0], 3), os.dup2(ends[1], 4)),
            close_fds=False, start_new_session=True, stderr=subprocess.DEVNULL,
        )
        for end in (its_input, its_output, *ends):
            os.close(end)
        self.replies, self.calls, self.tab = os.fdopen(replies, "rb"), 0, {}

    def call(self, method, **params):
        self.calls += 1
        request = {"id": self.calls, "method": method, "params": params, **self.tab}
        os.write(self.requests, json.dumps(request).encode() + b"\0")
        while True:
            text = bytearray()
            while (byte := self.replies.read(1)) != b"\0":
                if not byte:
                    sys.exit("Chromium stopped by itself.")
                text += byte
            reply = json.loads(text)
            if reply.get("id") == self.calls:
                return reply.get("result", {})

    def open(self, url):
        target = self.call("Target.createTarget", url=url)["targetId"]
        self.tab = self.call("Target.attachToTarget", targetId=target, flatten=True)

    def expect(self, expression, wanted):
        for _ in range(150):
            answer = self.call("Runtime.evaluate", expression=expression, returnByValue=True)
            found = answer.get("result", {}).get("value")
            if found == wanted:
                return
            time.sleep(0.1)
        sys.exit(f"Expected {wanted!r} but found {found!r}, for {expression}")

    def press(self, *labels):
        for label in labels:
            button = f"[...document.querySelectorAll('button')].find(it => it.textContent == '{label}')"
            self.expect(f"{button} != null", True)
            self.call("Runtime.evaluate", expression=f"{button}.click()")
            time.sleep(0.2)


@contextlib.contextmanager
def until_killed(profile, url):
    browser = Browser(profile)
    try:
        browser.open(url)
        yield browser
    finally:
        os.killpg(browser.process.pid, signal.SIGKILL)
        browser.process.wait()


def main():
    signal.signal(signal.SIGALRM, lambda *_: sys.exit("Chromium took too long."))
    signal.alarm(180)

    files = functools.partial(Files, directory=os.environ["SITE"])
    server = http.server.ThreadingHTTPServer(("127.0.0.1", 0), files)
    threading.Thread(target=server.serve_forever, daemon=True).start()
    url = f"http://127.0.0.1:{server.server_port}/"

    with tempfile.TemporaryDirectory(ignore_cleanup_errors=True) as profile:
        with until_killed(profile, url) as browser:
            # Chromium writes a site's first change out within seconds, and then holds back the rest.
            browser.press("37", "49")
            time.sleep(6)
            browser.press("32", "52", "Start the afternoon", "Skip to sunset", "Valleys")
            browser.expect(PEGS, 3)
            time.sleep(5)

        with until_killed(profile, url) as browser:
            browser.press("Valleys")
            browser.expect(PEGS, 3)
            browser.expect(TIED, "12 32 37 49 52 60")


main()
