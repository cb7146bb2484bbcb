"""Serves the built site, and drives a Chromium. It knows nothing of the game."""

import fcntl
import functools
import http.server
import json
import os
import select
import shutil
import subprocess
import tempfile
import threading
import time

from .checks import expect

PATIENCE = 120  # seconds

KEYS = {"left": ("ArrowLeft", 37), "right": ("ArrowRight", 39), "down": ("ArrowDown", 40)}


class Site(http.server.SimpleHTTPRequestHandler):
    def log_message(self, *_):
        pass


class Browser:
    """One Chromium with one tab. Use it in a `with`."""

    def __init__(self, *flags):
        self.flags = flags
        self.last_id = 0
        self.unread = b""
        self.errors = []
        self.session = None
        self.keys_down = []
        self.mouse_down_at = None

    def __enter__(self):
        files = functools.partial(Site, directory=os.environ["SITE"])
        self.server = http.server.ThreadingHTTPServer(("127.0.0.1", 0), files)
        threading.Thread(target=self.server.serve_forever, daemon=True).start()
        self.address = f"http://127.0.0.1:{self.server.server_port}/"
        self.profile = tempfile.mkdtemp()
        self.launch()
        target = self.send("Target.createTarget", url="about:blank")["targetId"]
        self.session = self.send("Target.attachToTarget", targetId=target, flatten=True)["sessionId"]
        self.send("Page.enable")
        self.send("Runtime.enable")
        return self

    # Chromium reads commands from descriptor 3 and answers on 4, and quits if they're closed.
    def launch(self):
        its_input, self.commands = os.pipe()
        self.answers, its_output = os.pipe()

        def hand_over_pipes():
            spares = [fcntl.fcntl(end, fcntl.F_DUPFD_CLOEXEC, 5) for end in (its_input, its_output)]
            os.dup2(spares[0], 3)
            os.dup2(spares[1], 4)

        self.process = subprocess.Popen(
            [os.environ.get("CHROME_PATH", "chromium"), "--headless", "--no-sandbox",
             "--remote-debugging-pipe", "--disable-background-networking",
             f"--user-data-dir={self.profile}", *self.flags],
            preexec_fn=hand_over_pipes, close_fds=False,
            stdout=subprocess.DEVNULL, stderr=subprocess.DEVNULL,
        )
        os.close(its_input)
        os.close(its_output)

    def __exit__(self, failure, *_):
        os.close(self.commands)
        os.close(self.answers)
        try:
            self.process.wait(10)
        except subprocess.TimeoutExpired:
            self.process.kill()
        self.server.shutdown()
        shutil.rmtree(self.profile, ignore_errors=True)
        if not failure:
            expect(self.errors, [])

    def send(self, method, **params):
        self.last_id += 1
        command = {"id": self.last_id, "method": method, "params": params}
        if not method.startswith(("Browser.", "Target.")):
            command["sessionId"] = self.session
        os.write(self.commands, json.dumps(command).encode() + b"\0")
        while True:
            message = self.receive()
            if message.get("method") == "Runtime.exceptionThrown" or (
                message.get("method") == "Runtime.consoleAPICalled"
                and message["params"]["type"] == "error"
            ):
                self.errors.append(message["params"])
            if message.get("id") == self.last_id:
                if "error" in message:
                    raise RuntimeError(f"{method}: {message['error']}")
                return message["result"]

    def receive(self):
        while b"\0" not in self.unread:
            is_ready = select.select([self.answers], [], [], PATIENCE)[0]
            more = os.read(self.answers, 1 << 20) if is_ready else b""
            if not more:
                raise RuntimeError("Chromium has stopped answering")
            self.unread += more
        message, self.unread = self.unread.split(b"\0", 1)
        return json.loads(message)

    def run(self, script):
        answer = self.send(
            "Runtime.evaluate", expression=script, awaitPromise=True, returnByValue=True
        )
        if "exceptionDetails" in answer:
            raise RuntimeError(answer["result"]["description"].splitlines()[0])
        return answer["result"].get("value")

    def until(self, condition):
        """Waits in real time."""
        deadline = time.monotonic() + PATIENCE
        while not self.run(f"Boolean({condition})"):
            if time.monotonic() > deadline:
                raise AssertionError(f"it never came true that {condition}")
            time.sleep(0.02)

    def visit_another_page(self):
        self.send("Page.navigate", url=self.address + "licenses.txt")
        self.until("location.pathname == '/licenses.txt'")

    def go(self, steps):
        """Goes back or forward through the tab's history, as the browser's buttons do."""
        history = self.send("Page.getNavigationHistory")
        entry = history["entries"][history["currentIndex"] + steps]
        self.send("Page.navigateToHistoryEntry", entryId=entry["id"])
        self.until(f"location.href == {json.dumps(entry['url'])} && !document.hidden")

    def resize(self, width, height, pixel_ratio=0.25):
        """Frames that nobody reads get few pixels, which makes them quick."""
        self.send(
            "Emulation.setDeviceMetricsOverride",
            width=width, height=height, deviceScaleFactor=pixel_ratio, mobile=False,
        )
        self.until(f"innerWidth == {width} && innerHeight == {height}")

    def set_font_size(self, pixels):
        self.send("Page.setFontSizes", fontSizes={"standard": pixels})

    def font_size(self, selector):
        style = f"getComputedStyle(document.querySelector({json.dumps(selector)}))"
        return self.run(f"parseFloat({style}.fontSize)")

    def key(self, change, key):
        code, number = KEYS[key]
        self.send(
            "Input.dispatchKeyEvent", type=change, key=code, code=code, windowsVirtualKeyCode=number
        )

    def key_down(self, key):
        self.key("keyDown", key)
        self.keys_down.append(key)

    def let_go(self):
        while self.keys_down:
            self.key("keyUp", self.keys_down.pop())
        if self.mouse_down_at:
            self.mouse("mouseReleased", *self.mouse_down_at)
            self.mouse_down_at = None

    def mouse(self, change, x, y):
        self.send("Input.dispatchMouseEvent", type=change, x=x, y=y, button="left", clickCount=1)

    def middle_of(self, label):
        """Finds the button whose name begins with `label`, and scrolls its list to it."""
        return self.run(f"""{{
          const button = [...document.querySelectorAll('button')]
            .find(it => (it.ariaLabel ?? it.innerText).startsWith({json.dumps(label)}))
          if (!button) throw new Error({json.dumps("no button is called " + label)})
          button.scrollIntoView({{block: 'nearest'}})
          const box = button.getBoundingClientRect()
          ;[box.x + box.width / 2, box.y + box.height / 2]
        }}""")

    def mouse_down(self, label):
        self.mouse_down_at = self.middle_of(label)
        self.mouse("mousePressed", *self.mouse_down_at)

    def click(self, label):
        x, y = self.middle_of(label)
        self.mouse("mousePressed", x, y)
        self.mouse("mouseReleased", x, y)

    def texts(self, selector):
        return self.run(f"""[...document.querySelectorAll({json.dumps(selector)})]
          .map(it => it.innerText.replace(/\\s+/g, ' ').trim())""")
