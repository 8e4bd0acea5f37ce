"""Drives Chromium with real keys and clicks, by its DevTools protocol over a pair of pipes."""
import json
import time
from pathlib import Path

import chromium


class Browser:
    def __enter__(self):
        # Chromium reads the protocol from descriptor 3, and writes it to 4.
        self.process = chromium.start("--mute-audio", "--remote-debugging-pipe",
                                      redirections="3<&0 4>&1 </dev/null >/dev/null")
        self.calls, self.unread, self.session = 0, b"", {}
        tab = self.call("Target.createTarget", url="about:blank")
        self.session = self.call("Target.attachToTarget", flatten=True, **tab)
        self.call("Runtime.enable")
        self.call("Emulation.setDeviceMetricsOverride",
                  width=1280, height=720, deviceScaleFactor=1, mobile=False)
        return self

    def __exit__(self, *_):
        self.process.communicate(timeout=60)  # Chromium quits once its input is closed.

    def call(self, method, **params):
        self.calls += 1
        request = {"id": self.calls, "method": method, "params": params, **self.session}
        self.process.stdin.write(json.dumps(request).encode() + b"\0")
        self.process.stdin.flush()
        while True:
            while b"\0" not in self.unread:
                more = self.process.stdout.read1()
                assert more, "Chromium has quit"
                self.unread += more
            text, self.unread = self.unread.split(b"\0", 1)
            message = json.loads(text)
            assert "error" not in message, message
            assert message.get("method") not in (
                "Runtime.exceptionThrown", "Inspector.targetCrashed"), message
            if message.get("id") == self.calls:
                return message["result"]

    def evaluate(self, code):
        answer = self.call(
            "Runtime.evaluate", expression=code, returnByValue=True, awaitPromise=True)
        assert "exceptionDetails" not in answer, answer
        return answer["result"].get("value")

    def wait_until(self, condition, seconds=60):
        deadline = time.monotonic() + seconds
        while not self.evaluate(condition):
            assert time.monotonic() < deadline, condition
            time.sleep(0.02)

    def open(self, path):
        self.call("Page.navigate", url=Path(path).resolve().as_uri())
        self.wait_until("document.readyState === 'complete'")

    def press(self, key, **options):
        for kind in ("keyDown", "keyUp"):
            self.call("Input.dispatchKeyEvent", type=kind, key=key, **options)

    def mouse(self, kind, point, button="left"):
        x, y = point
        self.call("Input.dispatchMouseEvent", type=kind, x=x, y=y, button=button, clickCount=1)

    def click(self, point):
        self.mouse("mousePressed", point)
        self.mouse("mouseReleased", point)
