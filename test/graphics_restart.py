#!/usr/bin/env python3
"""The picture comes back as it was after the browser's graphics restart, even in a hidden tab."""

from chromium import WAY_HOME, expect
from interruptions import GPU, expect_no_harm, look, restart_graphics, restart_graphics_unseen


def play(browser, interrupt):
    browser.open_game()
    browser.wait(1)
    interrupt(browser)
    browser.wait(0.1)
    yield look(browser)
    expect(browser.texts("button"), ["Drop in", "Go deeper", "Thickets"])

    browser.click("Drop in")
    browser.wait(3)
    browser.hold("right", 1.5)
    interrupt(browser)
    browser.wait(2)
    yield look(browser)
    expect((browser.shows_map(), browser.clock()), (True, "1:09"))
    browser.wait(10)
    expect(browser.clock(), "1:09")

    browser.click("Carry on")
    browser.climb([("right", 1.2), *WAY_HOME[1:]])
    expect(browser.run("localStorage.records"), '{"best_ticks":[[1,1700]]}')
    interrupt(browser)
    browser.wait(0.1)
    yield look(browser)
    expect((browser.shows_map(), browser.texts("dd")), (False, ["14.2 s", "14.2 s", "13.3 s", "0"]))

    for buttons in [["Start over"], ["Thickets", "2. The Thinnest Twig"]]:
        for button in buttons:
            browser.click(button)
        browser.wait(0.5)
        yield look(browser)


expect_no_harm(play, restart_graphics, restart_graphics_unseen, flags=GPU)
