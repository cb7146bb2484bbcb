#!/usr/bin/env python3
"""Races up the first thicket, with a large default font set in the browser."""

from chromium import WAY_HOME, Browser, expect
from screens import FIND_FAULTS, open_thicket
from sights import THICKET_1, expect_family_in_sight, in_window


def race(browser, font_size, width, height):
    browser.set_font_size(font_size)
    browser.resize(width, height)
    browser.open_game(records=[[1, 1704]])
    open_thicket(browser, "1. Fresh Out")
    browser.wait(3)
    for key, seconds in WAY_HOME:
        browser.key_down(key)
        for _ in range(round(seconds * 10)):
            expect(browser.run(FIND_FAULTS), [])
            browser.wait(0.1)
        browser.let_go()

    expect(browser.texts(".verdict button"), ["Next thicket", "Climb it again"])
    browser.wait(2)
    expect_family_in_sight(browser, THICKET_1)


with Browser() as browser:
    for width, height in [(320, 568), (390, 700), (568, 320), (683, 700), (800, 600)]:
        race(browser, 24, width, height)
    race(browser, 20, 660, 800)

    browser.set_font_size(24)
    browser.resize(1280, 720)
    expect(browser.font_size("[role=timer]"), 24)

    # Behind the title, the chick starts in the middle of what the card leaves.
    browser.open_game()
    edge = browser.run("document.querySelector('.title').getBoundingClientRect().right")
    expect(round(in_window(browser, 0, 0)[0]), round((edge + 1280) / 2))
