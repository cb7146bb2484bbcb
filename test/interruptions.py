"""Interrupts the game, and compares it with one that only lost the focus."""

import hashlib
import time

from chromium import Browser, expect

# These give the canvas a GPU, which is drawn in software.
GPU = [
    "--enable-gpu", "--use-angle=swiftshader", "--enable-unsafe-swiftshader",
    "--ignore-gpu-blocklist", "--enable-gpu-rasterization", "--disable-gpu-process-crash-limit",
]

# Up to two seconds of frames pass while there's no picture.
WATCH_CANVAS = """{
  const canvas = document.querySelector('canvas'), pen = canvas.getContext('2d')
  window.restart = {}
  canvas.addEventListener('contextlost', async () => {
    for (let frame = 0; frame < 20 && pen.isContextLost(); frame++) await passTime(100)
    restart.was_lost = true
  }, {once: true})
  canvas.addEventListener('contextrestored', () => restart.is_back = true, {once: true})
}"""

# This reads a copy, since Chromium may take a canvas off the GPU if it's read often.
READ_CANVAS = """{
  const canvas = document.querySelector('canvas')
  const pen = new OffscreenCanvas(canvas.width, canvas.height)
    .getContext('2d', {willReadFrequently: true})
  pen.drawImage(canvas, 0, 0)
  ;[...pen.getImageData(0, 0, canvas.width, canvas.height).data]
}"""


def restart_graphics(browser):
    browser.run(WATCH_CANVAS)
    browser.send("Browser.crashGpuProcess")
    browser.until("restart.was_lost && restart.is_back")


# A hidden tab's canvases don't all hear of a restart at the same time.
def restart_graphics_unseen(browser):
    browser.run(WATCH_CANVAS)
    other = browser.send("Target.createTarget", url="about:blank")["targetId"]
    browser.until("document.hidden")
    browser.send("Browser.crashGpuProcess")
    time.sleep(1)
    browser.send("Target.closeTarget", targetId=other)
    browser.until("!document.hidden && restart.was_lost && restart.is_back")


def go_back_and_forward(browser):
    browser.go(-1)
    browser.let_go()
    browser.go(1)


def go_on_and_back(browser):
    browser.visit_another_page()
    browser.let_go()
    browser.go(-1)


def lose_focus(browser):
    browser.let_go()
    browser.run("dispatchEvent(new Event('blur'))")


def look(browser):
    """All that the page shows, which has to have both inks in it."""
    colors = bytes(browser.run(READ_CANVAS))
    pixels = list(zip(colors[0::4], colors[1::4], colors[2::4]))
    teal = sum(red < 100 and green > 115 for red, green, _ in pixels)
    pink = sum(red > 200 and green < 170 for red, green, _ in pixels)
    expect({"has teal": teal > 50, "has pink": pink > 10}, {"has teal": True, "has pink": True})
    return browser.texts("main"), hashlib.sha256(colors).hexdigest()


def expect_no_harm(play, *interruptions, flags=()):
    """`play` takes a browser and an interruption, and yields what it sees."""
    with Browser(*flags) as browser:
        unharmed = list(play(browser, lose_focus))
        for interrupt in interruptions:
            for seen, wanted in zip(play(browser, interrupt), unharmed, strict=True):
                expect(seen, wanted)
