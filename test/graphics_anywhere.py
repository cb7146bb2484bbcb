#!/usr/bin/env python3
"""Whatever is on the screen, a restart of the graphics changes neither the picture nor the clock."""

from interruptions import GPU, expect_no_harm, look, restart_graphics

# By then the parents' first remark has gone. It fades by the wall clock, with or without a picture.
LANDING = 6  # seconds


def play(browser, interrupt):
    def after_interruption():
        interrupt(browser)
        browser.wait(0.3)
        return look(browser)

    browser.open_game(records=[[1, 1704]])
    browser.click("Drop in")
    browser.wait(LANDING)

    # These are before the first stroke, in a climb and on its map.
    yield after_interruption()
    browser.hold("right", 2)
    yield after_interruption()
    yield after_interruption()

    # These are in a showing, in the picker, in a race and at dusk.
    for button in ["Show me a way", "Thickets"]:
        browser.click(button)
        browser.wait(LANDING)
        yield after_interruption()
    browser.click("1. Fresh Out")
    browser.wait(3)
    browser.hold("right", 2)
    yield after_interruption()
    browser.click("Carry on")
    browser.wait(70)
    yield after_interruption()


expect_no_harm(play, restart_graphics, flags=GPU)
