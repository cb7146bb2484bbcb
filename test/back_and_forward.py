#!/usr/bin/env python3
"""Leaves a race by Back and returns by Forward. Chromium keeps the page as it was meanwhile."""

from chromium import expect
from interruptions import expect_no_harm, go_back_and_forward, look


def play(browser, leave):
    browser.open_game(records=[[1, 1704]])
    browser.click("Thickets")
    browser.click("1. Fresh Out")
    browser.wait(3)
    leave(browser)
    browser.wait(3)
    expect((browser.shows_map(), browser.clock()), (False, "1:10"))

    browser.key_down("right")
    browser.wait(1.2)
    leave(browser)
    browser.wait(3)
    expect((browser.shows_map(), browser.clock()), (True, "1:09"))

    # These maps show both chicks at 13.2 seconds, and at 13.3, when the sister is home.
    for seconds in [12, 0.1]:
        browser.click("Carry on")
        expect(browser.lit_pads(), [])
        browser.wait(seconds)
        browser.click("Map")
        browser.wait(2)
        yield look(browser)

    browser.click("Start over")
    browser.wait(7)
    expect(browser.clock(), "1:10")

    browser.hold("right", 1.2)
    leave(browser)
    expect((browser.shows_map(), browser.clock()), (True, "1:09"))


expect_no_harm(play, go_back_and_forward)
