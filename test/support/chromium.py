"""Drives the built page in Chromium, for what a page test can't do: a fingertip, and pixels."""
import contextlib
import functools
import http.server
import json
import os
import shutil
import subprocess
import sys
import tempfile
import threading
import time


class QuietHandler(http.server.SimpleHTTPRequestHandler):
    def log_message(self, *_):
        pass


class Tab:
    def __init__(self, process, address):
        self.process, self.address = process, address
        self.unread, self.count, self.session = b"", 0, {}
        target = self.call("Target.createTarget", url="about:blank")
        self.session = self.call("Target.attachToTarget", **target, flatten=True)

    def call(self, method, **params):
        self.count += 1
        request = {"id": self.count, "method": method, "params": params, **self.session}
        self.process.stdin.write(json.dumps(request).encode() + b"\0")
        self.process.stdin.flush()
        while True:
            while b"\0" not in self.unread:
                more = self.process.stdout.read1()
                assert more, "Chromium has stopped"
                self.unread += more
            message, self.unread = self.unread.split(b"\0", 1)
            reply = json.loads(message)
            if reply.get("id") == self.count:
                assert "result" in reply, reply
                return reply["result"]

    def run(self, function, *arguments):
        """Calls a JavaScript function in the page, and waits for its result."""
        code = f"({function})(...{json.dumps(arguments)})"
        reply = self.call("Runtime.evaluate", expression=code, returnByValue=True, awaitPromise=True)
        assert "exceptionDetails" not in reply, reply
        return reply["result"].get("value")

    def open(self, width, height, touch=False):
        """Loads the opening day."""
        self.call("Emulation.setDeviceMetricsOverride",
                  width=width, height=height, deviceScaleFactor=1, mobile=touch)
        self.call("Emulation.setTouchEmulationEnabled", enabled=touch)
        self.call("Page.navigate", url="about:blank")
        self.call("Storage.clearDataForOrigin", origin=self.address, storageTypes="local_storage")
        self.call("Page.navigate", url=self.address)
        deadline = time.monotonic() + 60
        while not self.run("() => !!document.querySelector('#dark')"):
            assert time.monotonic() < deadline, "the page didn't load"
            time.sleep(0.05)
        self.draw()

    def draw(self):
        self.run("async () => { for (const _ of [1, 2, 3]) await new Promise(requestAnimationFrame) }")

    def boxes(self, selector):
        """The text and the box of each match that has a size."""
        return self.run("""selector => [...document.querySelectorAll(selector)]
          .map(it => ({ text: it.textContent, ...it.getBoundingClientRect().toJSON() }))
          .filter(it => it.width > 0)""", selector)

    def press(self, selector, key):
        self.run("""(selector, key) => document.querySelector(selector)
          .dispatchEvent(new KeyboardEvent("keydown", { key }))""", selector, key)


@contextlib.contextmanager
def open_tab():
    program = os.environ.get("CHROME_PATH") or shutil.which("chromium") or shutil.which("google-chrome")
    if not program:
        with open(os.environ["SKIP_FILE"], "w") as file:
            file.write("Chromium wasn't found")
        sys.exit(0)

    handler = functools.partial(QuietHandler, directory=os.environ["SITE"])
    server = http.server.ThreadingHTTPServer(("127.0.0.1", 0), handler)
    threading.Thread(target=server.serve_forever, daemon=True).start()
    with tempfile.TemporaryDirectory(ignore_cleanup_errors=True) as profile:
        # Chromium won't start as root with its sandbox on, and a build container usually runs as
        # root. So it's off, which is safe only while this opens nothing but our own page.
        #
        # Chromium reads its commands from descriptor 3, and answers on 4.
        process = subprocess.Popen(
            ["sh", "-c", 'exec "$@" 3<&0 4>&1 </dev/null >/dev/null 2>&1', "sh", program,
             "--headless", "--no-sandbox", "--hide-scrollbars", "--remote-debugging-pipe",
             f"--user-data-dir={profile}"],
            stdin=subprocess.PIPE, stdout=subprocess.PIPE)
        try:
            yield Tab(process, f"http://127.0.0.1:{server.server_port}")
        finally:
            process.terminate()
            process.wait()
