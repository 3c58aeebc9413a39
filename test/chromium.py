"""Drives the built site in Chromium, for what a page test can't do: change the browser's font,
reset its graphics, or listen to it."""

import contextlib
import fcntl
import functools
import http.server
import json
import os
import shutil
import subprocess
import tempfile
import threading
import time

CRABAPPLE_SOLUTION = [452, 117, 550, 557, 552]


class QuietHandler(http.server.SimpleHTTPRequestHandler):
    def log_message(self, *_):
        pass


@contextlib.contextmanager
def launch(*flags):
    """Serves the site that SITE names, and starts a Chromium with nothing saved."""
    program = os.environ.get("CHROME_PATH") or shutil.which("chromium")
    handler = functools.partial(QuietHandler, directory=os.environ["SITE"])
    with (
        http.server.ThreadingHTTPServer(("127.0.0.1", 0), handler) as server,
        tempfile.TemporaryDirectory(ignore_cleanup_errors=True) as profile,
    ):
        browser = Browser(
            [program, "--headless", "--no-sandbox", f"--user-data-dir={profile}", *flags],
            f"http://127.0.0.1:{server.server_port}/",
        )
        threading.Thread(target=server.serve_forever, daemon=True).start()
        try:
            yield browser
        finally:
            browser.process.terminate()
            browser.process.wait()
            server.shutdown()


class Browser:
    def __init__(self, command, address):
        (its_input, our_output), (our_input, its_output) = os.pipe(), os.pipe()

        # Chromium reads DevTools' commands from file 3, and answers on file 4.
        def connect():
            ends = [fcntl.fcntl(end, fcntl.F_DUPFD_CLOEXEC, 5) for end in (its_input, its_output)]
            os.dup2(ends[0], 3)
            os.dup2(ends[1], 4)

        self.process = subprocess.Popen(
            [*command, "--remote-debugging-pipe"],
            preexec_fn=connect,
            close_fds=False,
            stderr=subprocess.DEVNULL,
        )
        os.close(its_input)
        os.close(its_output)
        self.commands, self.answers = open(our_output, "wb"), our_input
        self.address, self.unread, self.last_id = address, b"", 0

    def send(self, method, session=None, **params):
        self.last_id += 1
        command = {"id": self.last_id, "method": method, "params": params}
        if session:
            command["sessionId"] = session
        self.commands.write(json.dumps(command).encode() + b"\0")
        self.commands.flush()
        while True:
            while b"\0" not in self.unread:
                more = os.read(self.answers, 1 << 20)
                assert more, "Chromium has gone"
                self.unread += more
            text, self.unread = self.unread.split(b"\0", 1)
            answer = json.loads(text)
            if answer.get("id") == self.last_id:
                assert "error" not in answer, answer
                return answer["result"]


class Tab:
    """A tab of the game. `script` runs in each page before the game does."""

    def __init__(self, browser, script=""):
        self.browser = browser
        target = browser.send("Target.createTarget", url="about:blank")
        self.session = browser.send("Target.attachToTarget", flatten=True, **target)["sessionId"]
        self.send("Page.enable")
        self.send("Page.addScriptToEvaluateOnNewDocument", source=script)
        self.resize(1060, 740)
        self.load()

    def send(self, method, **params):
        return self.browser.send(method, self.session, **params)

    def run(self, code):
        answer = self.send(
            "Runtime.evaluate", expression=code, awaitPromise=True, returnByValue=True
        )
        assert "exceptionDetails" not in answer, answer
        return answer["result"].get("value")

    def wait_for(self, code):
        deadline = time.monotonic() + 60
        while not self.run(f"!!({code})"):
            assert time.monotonic() < deadline, f"this never came true: {code}"
            time.sleep(0.02)

    def wait_for_text(self, text):
        self.wait_for(f"document.body.innerText.includes({json.dumps(text)})")

    def draw(self):
        self.run("new Promise(done => requestAnimationFrame(() => requestAnimationFrame(done)))")

    def load(self):
        self.send("Page.navigate", url=self.browser.address)
        self.wait_for("document.querySelector('#scene')?.width > 300")

    def open_night(self, bursts, tree="crabapple", is_hinted=False):
        """Opens a kept night of straight bursts, each of which was left to freeze."""
        log = [{"aim": {"x": x, "slant": 0}, "pause": 2400} for x in bursts]
        text = json.dumps({"hinted": log} if is_hinted else log)
        self.run(f"localStorage['night/{tree}'] = '{text}'")
        self.run(f"sessionStorage.clear(); localStorage.tree = '{tree}'")
        self.load()

    def resize(self, width, height, is_phone=False):
        self.send(
            "Emulation.setDeviceMetricsOverride",
            width=width,
            height=height,
            deviceScaleFactor=1,
            mobile=is_phone,
        )

    def set_font(self, pixels):
        self.send("Page.setFontSizes", fontSizes={"standard": pixels})

    def box(self, element):
        return self.run(f"{element}.getBoundingClientRect().toJSON()")

    def middle(self, element):
        box = self.box(element)
        return {"x": box["x"] + box["width"] / 2, "y": box["y"] + box["height"] / 2}

    def click_at(self, x, y):
        for kind in ("mousePressed", "mouseReleased"):
            self.send("Input.dispatchMouseEvent", type=kind, x=x, y=y, button="left", clickCount=1)

    def click(self, name):
        self.click_at(**self.middle(button(name)))

    def rain_at(self, x):
        """In a window of 1060 by 740, a pixel of the stage is a unit of the scene."""
        self.click_at(self.box(find("#stage"))["x"] + x, 400)

    def press(self, key):
        code = {"Tab": 9, "Escape": 27}.get(key, 0)
        for kind in ("keyDown", "keyUp"):
            self.send("Input.dispatchKeyEvent", type=kind, key=key, windowsVirtualKeyCode=code)

    def drops(self):
        """How many are falling, on the tree, and on the ground."""
        return self.run("[...document.querySelectorAll('.drops dd')].map(it => +it.innerText)")


def find(selector):
    return f"document.querySelector({json.dumps(selector)})"


def button(name):
    return f"[...document.querySelectorAll('button')].find(it => it.textContent == '{name}')"
