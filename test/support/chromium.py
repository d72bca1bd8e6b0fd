"""Opens the built site in Chromium, for what a page test can't see or cause."""
import contextlib
import functools
import http.server
import json
import os
import shutil
import subprocess
import tempfile
import threading
import time

# The angle and strength that brown a lone classic to 105/100 on Butter Bend.
GOOD_TOSS = (-18, 36)


class Tab:
    """Speaks the DevTools protocol, whose messages each end in a zero byte."""

    def __init__(self, browser):
        self.browser, self.session, self.last_id = browser, {}, 0
        target = self.call("Target.createTarget", url="about:blank")
        self.session = self.call("Target.attachToTarget", flatten=True, **target)

    def call(self, method, **params):
        self.last_id += 1
        request = {"id": self.last_id, "method": method, "params": params, **self.session}
        self.browser.stdin.write(json.dumps(request).encode() + b"\0")
        self.browser.stdin.flush()
        while (reply := self.receive()).get("id") != self.last_id:
            pass
        assert "result" in reply, reply
        return reply["result"]

    def receive(self):
        message = bytearray()
        while (byte := self.browser.stdout.read(1)) != b"\0":
            assert byte, "Chromium has gone"
            message += byte
        return json.loads(message)

    def evaluate(self, expression):
        reply = self.call(
            "Runtime.evaluate",
            expression=expression,
            awaitPromise=True,
            returnByValue=True,
            userGesture=True,
        )
        assert "exceptionDetails" not in reply, reply
        return reply["result"].get("value")

    def click(self, selector):
        self.evaluate(f"document.querySelector('{selector}').click()")

    def slide(self, label, value):
        self.evaluate(
            f"Object.assign(document.querySelector('[aria-label={label}]'), {{ value: {value} }})"
            ".dispatchEvent(new Event('input', { bubbles: true }))"
        )

    def aim(self, angle, strength):
        self.slide("Angle", angle)
        self.slide("Strength", strength)

    def resize(self, width, height, pixel_ratio=1):
        screen = dict(width=width, height=height, deviceScaleFactor=pixel_ratio, mobile=False)
        self.call("Emulation.setDeviceMetricsOverride", **screen)

    def wait_for(self, expression):
        deadline = time.monotonic() + 60
        while not self.evaluate(expression):
            assert time.monotonic() < deadline, f"This never came true: {expression}"
            time.sleep(0.05)


class QuietHandler(http.server.SimpleHTTPRequestHandler):
    def log_message(self, *_):
        pass


@contextlib.contextmanager
def open_game(helpers, flags=()):
    """`helpers` is JavaScript that runs before the page's own."""
    program = os.environ.get("CHROME_PATH") or shutil.which("chromium")
    assert program, "Put chromium on the PATH, or set CHROME_PATH."
    handler = functools.partial(QuietHandler, directory=os.environ["SITE"])
    server = http.server.ThreadingHTTPServer(("127.0.0.1", 0), handler)
    threading.Thread(target=server.serve_forever, daemon=True).start()
    with tempfile.TemporaryDirectory(ignore_cleanup_errors=True) as profile:
        # Chromium reads its commands from descriptor 3, and answers on 4.
        browser = subprocess.Popen(
            ["sh", "-c", 'exec timeout 300 "$@" 3<&0 4>&1 >/dev/null 2>&1', "sh", program]
            + ["--headless", "--no-sandbox", "--remote-debugging-pipe", "--mute-audio"]
            + [f"--user-data-dir={profile}", *flags],
            stdin=subprocess.PIPE,
            stdout=subprocess.PIPE,
        )
        try:
            tab = Tab(browser)
            tab.call("Page.enable")
            tab.call("Page.addScriptToEvaluateOnNewDocument", source=helpers)
            tab.call("Page.navigate", url=f"http://127.0.0.1:{server.server_port}/")
            tab.wait_for("document.querySelector('#river') !== null")
            yield tab
        finally:
            browser.terminate()
            browser.wait()
