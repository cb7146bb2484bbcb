#!/usr/bin/env python3
"""However the player leaves, from whichever screen and with whatever held down, the game is the
same on their return as if it had only lost the focus, and nothing steers."""

from chromium import expect
from interruptions import expect_no_harm, go_back_and_forward, go_on_and_back, look

# Each screen has the buttons that lead to it from a climb, and those that lead back.
SCREENS = [
    ([], ["Carry on"]),
    (["Map"], ["Carry on"]),
    (["Thickets"], ["Close", "Carry on"]),
    (["Map", "Show me a way"], ["Back to my climb", "Carry on"]),
    (["Start over"], []),
]


def play(browser, leave):
    browser.open_game(records=[[1, 1704]])
    browser.click("Drop in")
    for key in ["left", "right", "down", None]:
        browser.wait(3)
        browser.hold("left", 0.2)
        for there, back in SCREENS:
            if key:
                browser.key_down(key)
            for button in there:
                browser.click(button)
            if not key and browser.texts(".pads") and "Thickets" not in there:
                browser.mouse_down("Right")
            leave(browser)
            browser.wait(1)
            for button in back:
                browser.click(button)
            browser.wait(0.3)
            expect(browser.lit_pads(), [])
            yield look(browser)


expect_no_harm(play, go_back_and_forward, go_on_and_back)
