"""Interrupts the game, and compares it with one that only lost the focus."""

import hashlib
import time

from .checks import expect
from .game import Game

# These give the canvas a GPU, which is drawn in software.
GPU = [
    "--enable-gpu", "--use-angle=swiftshader", "--enable-unsafe-swiftshader",
    "--ignore-gpu-blocklist", "--enable-gpu-rasterization", "--disable-gpu-process-crash-limit",
]

# Up to two seconds of frames pass while there's no picture.
WATCH_CANVAS = """{
  const canvas = document.querySelector('canvas'), pen = canvas.getContext('2d')
  window.restart = {}
  canvas.addEventListener('contextlost', async () => {
    for (let frame = 0; frame < 20 && pen.isContextLost(); frame++) await passTime(100)
    restart.was_lost = true
  }, {once: true})
  canvas.addEventListener('contextrestored', () => restart.is_back = true, {once: true})
}"""

# This reads a copy, since Chromium may take a canvas off the GPU if it's read often.
READ_CANVAS = """{
  const canvas = document.querySelector('canvas')
  const pen = new OffscreenCanvas(canvas.width, canvas.height)
    .getContext('2d', {willReadFrequently: true})
  pen.drawImage(canvas, 0, 0)
  ;[...pen.getImageData(0, 0, canvas.width, canvas.height).data]
}"""


def restart_graphics(game):
    game.run(WATCH_CANVAS)
    game.send("Browser.crashGpuProcess")
    game.until("restart.was_lost && restart.is_back")


# A hidden tab's canvases don't all hear of a restart at the same time.
def restart_graphics_unseen(game):
    game.run(WATCH_CANVAS)
    other = game.send("Target.createTarget", url="about:blank")["targetId"]
    game.until("document.hidden")
    game.send("Browser.crashGpuProcess")
    time.sleep(1)
    game.send("Target.closeTarget", targetId=other)
    game.until("!document.hidden && restart.was_lost && restart.is_back")


def go_back_and_forward(game):
    game.go(-1)
    game.let_go()
    game.go(1)


def go_on_and_back(game):
    game.visit_another_page()
    game.let_go()
    game.go(-1)


def lose_focus(game):
    game.let_go()
    game.run("dispatchEvent(new Event('blur'))")


def look(game):
    """All that the page shows, which has to have both inks in it."""
    colors = bytes(game.run(READ_CANVAS))
    pixels = list(zip(colors[0::4], colors[1::4], colors[2::4]))
    teal = sum(red < 100 and green > 115 for red, green, _ in pixels)
    pink = sum(red > 200 and green < 170 for red, green, _ in pixels)
    expect({"has teal": teal > 50, "has pink": pink > 10}, {"has teal": True, "has pink": True})
    return game.texts("main"), hashlib.sha256(colors).hexdigest()


def expect_no_harm(play, *interruptions, flags=()):
    """`play` takes a game and an interruption, and yields what it sees."""
    with Game(*flags) as game:
        unharmed = list(play(game, lose_focus))
        for interrupt in interruptions:
            for seen, wanted in zip(play(game, interrupt), unharmed, strict=True):
                expect(seen, wanted)
