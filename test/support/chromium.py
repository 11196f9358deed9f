"""Drives Chromium through its debugging pipe, for the scripts that do what a page test can't."""
import contextlib
import fcntl
import functools
import http.server
import json
import os
import signal
import subprocess
import sys
import threading
import time

CHROMIUM = os.environ.get("CHROME_PATH") or "chromium"
TIED = "[...document.querySelectorAll('.hook.tied')].map(it => it.textContent).sort().join(' ')"


class Files(http.server.SimpleHTTPRequestHandler):
    def log_message(self, *_):
        pass


class Browser:
    def __init__(self, profile):
        (its_input, self.requests), (replies, its_output) = os.pipe(), os.pipe()

        # Chromium reads from descriptor 3 and writes to 4, so its ends are first moved clear of those.
        ends = [fcntl.fcntl(end, fcntl.F_DUPFD, 10) for end in (its_input, its_output)]
        self.process = subprocess.Popen(
            [CHROMIUM, "--headless", "--no-sandbox", "--disable-background-networking",
             "--remote-debugging-pipe", f"--user-data-dir={profile}"],
            preexec_fn=lambda: (os.dup2(ends[0], 3), os.dup2(ends[1], 4)),
            close_fds=False, start_new_session=True, stderr=subprocess.DEVNULL,
        )
        for end in (its_input, its_output, *ends):
            os.close(end)
        self.replies, self.calls, self.tab = os.fdopen(replies, "rb"), 0, {}

    def call(self, method, **params):
        self.calls += 1
        request = {"id": self.calls, "method": method, "params": params, **self.tab}
        os.write(self.requests, json.dumps(request).encode() + b"\0")
        while True:
            text = bytearray()
            while (byte := self.replies.read(1)) != b"\0":
                if not byte:
                    sys.exit("Chromium stopped by itself.")
                text += byte
            reply = json.loads(text)
            if reply.get("id") == self.calls:
                return reply.get("result", {})

    def open(self, url):
        target = self.call("Target.createTarget", url=url)["targetId"]
        self.tab = self.call("Target.attachToTarget", targetId=target, flatten=True)

    def read(self, expression):
        answer = self.call("Runtime.evaluate", expression=expression, returnByValue=True)
        return answer.get("result", {}).get("value")

    def expect(self, expression, wanted):
        for _ in range(150):
            found = self.read(expression)
            if found == wanted:
                return
            time.sleep(0.1)
        sys.exit(f"Expected {wanted!r} but found {found!r}, for {expression}")

    def press(self, *labels):
        for label in labels:
            button = f"[...document.querySelectorAll('button')].find(it => it.textContent == '{label}')"
            self.expect(f"{button} != null", True)
            self.call("Runtime.evaluate", expression=f"{button}.click()")
            time.sleep(0.2)


@contextlib.contextmanager
def until_killed(profile, url):
    browser = Browser(profile)
    try:
        browser.open(url)
        yield browser
    finally:
        os.killpg(browser.process.pid, signal.SIGKILL)
        browser.process.wait()


def serve_site():
    """Serves the built page until the script ends, within three minutes, and returns its address."""
    signal.signal(signal.SIGALRM, lambda *_: sys.exit("Chromium took too long."))
    signal.alarm(180)

    files = functools.partial(Files, directory=os.environ["SITE"])
    server = http.server.ThreadingHTTPServer(("127.0.0.1", 0), files)
    threading.Thread(target=server.serve_forever, daemon=True).start()
    return f"http://127.0.0.1:{server.server_port}/"
