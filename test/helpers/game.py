"""Plays the game in Chromium, for what a page test can't do to a browser: restart its graphics,
keep a page for Back and Forward, and change its default font."""

import json

from .checks import expect
from .chromium import Browser

# The page's frames and timers go by a clock that only `wait` moves, so that a slow machine plays
# the same game. Ten frames a second is the fewest at which the game keeps full speed.
CLOCK = """
let now = 0, lastId = 0, frames = new Map(), timers = new Map()
performance.now = () => now
requestAnimationFrame = run => (frames.set(++lastId, run), lastId)
cancelAnimationFrame = id => frames.delete(id)
setTimeout = (run, delay = 0) => (timers.set(++lastId, {run, at: now + delay}), lastId)
clearTimeout = id => timers.delete(id)
window.passTime = async milliseconds => {
  for (let left = milliseconds; left > 0; left -= 100) {
    // This drops the frame before, which nobody will see, and which is slow to rasterize.
    if (left < milliseconds) document.querySelector('canvas').getContext('2d').reset()
    now += Math.min(left, 100)
    for (const [id, timer] of [...timers]) if (timer.at <= now && timers.delete(id)) timer.run()
    for (const [id, run] of [...frames]) if (frames.delete(id)) run(now)
    for (let turn = 0; turn < 100; turn++) await null
  }
  await scheduler.postTask(() => {})
}
"""

# This climbs the first thicket in 14.2 seconds, as site/src/testing/playing.tests does.
WAY_HOME = [("right", 2.7), ("left", 4.5), ("down", 2.5), ("right", 3), ("left", 3)]

# This is the sister's way up Deep 1, in ticks. None is a pause.
DEEP_WAY = [
    ("right", 334), (None, 30), ("left", 323), (None, 30), ("right", 224), (None, 30),
    ("left", 517), (None, 30), ("down", 275), (None, 30), ("left", 412), (None, 30),
    ("right", 226), (None, 30), ("left", 102), (None, 30), ("right", 192),
]


class Game(Browser):
    """A browser that plays the game. Use it in a `with`, and begin with `open_title`."""

    def __enter__(self):
        super().__enter__()
        self.send("Page.addScriptToEvaluateOnNewDocument", source="{" + CLOCK + "}")
        self.resize(390, 700)
        return self

    def open_title(self, **saved):
        """Comes to the game from another page. Each of `saved` is a slot's list of best times."""
        self.visit_another_page()
        self.run("localStorage.clear()")
        for slot, times in saved.items():
            self.run(f"localStorage.{slot} = JSON.stringify({json.dumps({'best_ticks': times})})")
        self.send("Page.navigate", url=self.address)
        self.until("document.querySelector('.title')")
        self.wait(0.2)

    def open_thicket(self, title):
        self.click("Thickets")
        self.click(title)

    def wait(self, seconds):
        self.run(f"passTime({round(seconds * 1000, 6)})")

    def land(self):
        for _ in range(60):
            if not self.texts(".remark"):
                self.wait(0.1)
        expect(self.texts(".remark"), ["Back before dusk, please."])

    def hold(self, key, seconds):
        self.key_down(key)
        self.wait(seconds)
        self.let_go()

    def clock(self):
        return self.texts("[role=timer] b")[0]

    def shows_map(self):
        return "Carry on" in self.texts("button")

    def lit_pads(self):
        return self.run(
            "[...document.querySelectorAll('.pads [aria-pressed=true]')].map(it => it.ariaLabel)"
        )

    def climb(self, holds):
        for key, seconds in holds:
            self.hold(key, seconds)
