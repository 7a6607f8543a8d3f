"""Plays the built site in Chromium by its DevTools protocol, for what a page test can't bring about."""
import contextlib
import functools
import http.server
import json
import os
import shutil
import signal
import subprocess
import sys
import tempfile
import threading
import time

TIME_LIMIT_SECONDS = 300


class QuietFiles(http.server.SimpleHTTPRequestHandler):
    def log_message(self, *_):
        pass


@contextlib.contextmanager
def open_tab(*flags):
    """Gives a blank tab in a new browser, which has nothing saved."""
    signal.signal(signal.SIGALRM, lambda *_: sys.exit("Chromium took too long."))
    signal.alarm(TIME_LIMIT_SECONDS)
    names = [os.environ.get("CHROME"), os.environ.get("CHROME_PATH"), "chromium", "chromium-browser"]
    program = next(name for name in names if name and shutil.which(name))
    files = functools.partial(QuietFiles, directory=os.environ["SITE"])
    server = http.server.ThreadingHTTPServer(("127.0.0.1", 0), files)
    threading.Thread(target=server.serve_forever, daemon=True).start()

    with tempfile.TemporaryDirectory(ignore_cleanup_errors=True) as profile:
        # Chromium reads commands from descriptor 3, and answers on 4.
        browser = subprocess.Popen(
            ["sh", "-c", 'exec "$@" 3<&0 4>&1 >/dev/null 2>&1', "sh", program, "--headless",
             "--no-sandbox", "--remote-debugging-pipe", f"--user-data-dir={profile}", *flags],
            stdin=subprocess.PIPE, stdout=subprocess.PIPE)
        try:
            yield Tab(browser, f"http://127.0.0.1:{server.server_port}")
        finally:
            browser.terminate()
            browser.wait()
            server.shutdown()


def becomes_true(condition, seconds=30):
    deadline = time.monotonic() + seconds
    while not condition():
        if time.monotonic() > deadline:
            return False
        time.sleep(0.1)
    return True


def differ(one, other):
    """Whether two colors are plainly different."""
    return max(abs(a - b) for a, b in zip(one, other)) > 40


class Tab:
    def __init__(self, browser, site):
        self.browser, self.site = browser, site
        self.last_id, self.unread = 0, b""
        target = self.send("Target.createTarget", url="about:blank")["targetId"]
        self.session = self.send("Target.attachToTarget", targetId=target, flatten=True)["sessionId"]

        # A low frame rate keeps the scripts quick.
        self.send("Page.enable")
        self.send("Page.addScriptToEvaluateOnNewDocument", source="""{
            const request = requestAnimationFrame
            requestAnimationFrame = callback => setTimeout(() => request(callback), 200)
        }""")

    def send(self, method, **params):
        self.last_id += 1
        command = {"id": self.last_id, "method": method, "params": params}
        if not method.startswith(("Target.", "Browser.")):
            command["sessionId"] = self.session
        self.browser.stdin.write(json.dumps(command).encode() + b"\0")
        self.browser.stdin.flush()
        while (reply := self.receive()).get("id") != self.last_id:
            pass
        assert "error" not in reply, (method, reply)
        return reply["result"]

    def receive(self):
        while b"\0" not in self.unread:
            more = self.browser.stdout.read1()
            assert more, "Chromium has quit."
            self.unread += more
        message, self.unread = self.unread.split(b"\0", 1)
        return json.loads(message)

    def call(self, function, *arguments):
        """Calls a JavaScript function in the page, and gives its answer."""
        expression = f"({function})(...{json.dumps(arguments)})"
        reply = self.send("Runtime.evaluate", expression=expression, awaitPromise=True, returnByValue=True)
        assert "exceptionDetails" not in reply, reply
        return reply["result"].get("value")

    def resize(self, width, height):
        self.send("Emulation.setDeviceMetricsOverride",
                  width=width, height=height, deviceScaleFactor=1, mobile=False)

    def set_media(self, features):
        self.send("Emulation.setEmulatedMedia",
                  features=[{"name": name, "value": value} for name, value in features.items()])

    def pictures(self, selector, part=1):
        """For each match, the colors of the screen's pixels in its box, or in that part of it at its middle."""
        for _ in range(2):
            self.call("() => new Promise(requestAnimationFrame)")
        found = self.call("""async (png, selector, part) => {
            const screen = await createImageBitmap(new Blob([Uint8Array.from(atob(png), byte => byte.charCodeAt(0))]))
            return JSON.stringify([...document.querySelectorAll(selector)].map(element => {
                const box = element.getBoundingClientRect()
                const [width, height] = [box.width, box.height].map(size => Math.round(size * part))
                const pen = new OffscreenCanvas(width, height).getContext('2d', { willReadFrequently: true })
                pen.drawImage(screen,
                    -Math.round(box.x + (box.width - width) / 2), -Math.round(box.y + (box.height - height) / 2))
                return [...pen.getImageData(0, 0, width, height).data]
            }))
        }""", self.send("Page.captureScreenshot")["data"], selector, part)
        return [list(zip(values[0::4], values[1::4], values[2::4])) for values in json.loads(found)]

    def picture(self, selector):
        [only] = self.pictures(selector)
        return only

    def wait_for(self, selector):
        is_there = "selector => document.querySelector(selector) !== null"
        assert becomes_true(lambda: self.call(is_there, selector)), f"There's no {selector}."

    def visit(self, address):
        self.send("Page.navigate", url=self.site + address)
        self.wait_for("#word")

    def click(self, selector):
        self.call("selector => document.querySelector(selector).click()", selector)

    def type(self, word):
        self.call("() => document.querySelector('#word').focus()")
        self.send("Input.insertText", text=word)

    def spell(self, word):
        self.type(word)
        self.wait_for(".crack.ready")
        self.click(".crack")
        self.wait_for("#word:placeholder-shown")
