"""Drives the built site in Chromium, for what a page test can't set, such as the font size."""
import contextlib
import functools
import http.server
import json
import os
import shutil
import subprocess
import tempfile
import threading
import time


class Files(http.server.SimpleHTTPRequestHandler):
    def log_message(self, *_):
        pass


class Browser:
    def __init__(self, process, origin):
        self.process, self.origin, self.last_id = process, origin, 0

    def call(self, method, session=None, **params):
        self.last_id += 1
        request = {"id": self.last_id, "method": method, "params": params}
        if session:
            request["sessionId"] = session
        self.process.stdin.write(json.dumps(request).encode() + b"\0")
        self.process.stdin.flush()
        while True:
            reply = json.loads(b"".join(iter(self.next_byte, b"\0")))
            if reply.get("id") == self.last_id:
                assert "error" not in reply, (method, reply)
                return reply["result"]

    def next_byte(self):
        byte = self.process.stdout.read(1)
        assert byte, "Chromium has gone"
        return byte


class Tab:
    """A tab of 1280 by 800, with nothing saved."""

    def __init__(self, browser):
        self.origin = browser.origin
        context = browser.call("Target.createBrowserContext")
        target = browser.call("Target.createTarget", url="about:blank", **context)
        session = browser.call("Target.attachToTarget", flatten=True, **target)["sessionId"]
        self.call = functools.partial(browser.call, session=session)
        self.close = lambda: browser.call("Target.disposeBrowserContext", **context)
        self.resize(1280, 800)

    def run(self, script):
        reply = self.call(
            "Runtime.evaluate", expression=script, awaitPromise=True, returnByValue=True
        )
        assert "exceptionDetails" not in reply, reply
        return reply["result"].get("value")

    def draw(self):
        self.run("new Promise(done => requestAnimationFrame(() => requestAnimationFrame(done)))")

    def resize(self, width, height):
        self.call(
            "Emulation.setDeviceMetricsOverride",
            width=width, height=height, deviceScaleFactor=1, mobile=False,
        )

    def visit(self, address):
        self.call("Page.navigate", url=self.origin + address)

    def wait_until(self, condition):
        deadline = time.monotonic() + 60
        while not self.run(condition):
            assert time.monotonic() < deadline, f"{condition} never came true"
            time.sleep(0.01)
        self.draw()

    def wait_for(self, selector):
        self.wait_until(f"document.querySelector({selector!r}) != null")

    def texts(self, selector):
        return self.run(f"[...document.querySelectorAll({selector!r})].map(it => it.innerText)")

    def boxes(self, selector):
        return self.run(
            f"[...document.querySelectorAll({selector!r})]"
            ".map(it => it.getBoundingClientRect().toJSON())"
        )

    def press(self, key, **options):
        self.call(
            "Input.dispatchKeyEvent",
            type="keyDown", key=key, text="\r" if key == "Enter" else key, **options,
        )
        self.call("Input.dispatchKeyEvent", type="keyUp", key=key, **options)

    def click(self, box, **options):
        for kind in ["mousePressed", "mouseReleased"]:
            self.call(
                "Input.dispatchMouseEvent",
                type=kind, button="left", clickCount=1,
                x=box["x"] + box["width"] / 2, y=box["y"] + box["height"] / 2, **options,
            )


@contextlib.contextmanager
def launch():
    """Serves the site that's in SITE, and starts a browser for it."""
    program = os.environ.get("CHROME_PATH") or shutil.which("chromium")
    files = functools.partial(Files, directory=os.environ["SITE"])
    server = http.server.ThreadingHTTPServer(("127.0.0.1", 0), files)
    threading.Thread(target=server.serve_forever, daemon=True).start()
    with tempfile.TemporaryDirectory(ignore_cleanup_errors=True) as profile:
        # Chromium takes its orders on descriptor 3, and answers on 4.
        command = ["sh", "-c", 'exec "$@" 3<&0 4>&1 </dev/null >/dev/null 2>&1', "sh", program]
        flags = ["--headless", "--no-sandbox", "--remote-debugging-pipe", f"--user-data-dir={profile}"]
        process = subprocess.Popen(command + flags, stdin=subprocess.PIPE, stdout=subprocess.PIPE)
        try:
            yield Browser(process, f"http://127.0.0.1:{server.server_port}")
        finally:
            process.terminate()
            process.wait()
