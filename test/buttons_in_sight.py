#!/usr/bin/env python3
"""On every screen, and in any window from 568x232 or 320x568 up, every button is wholly in sight."""

import sys

from chromium import Browser
from screens import FIND_FAULTS, each_screen, windows

faults = []
with Browser() as browser:
    for screen in each_screen(browser):
        # A touch screen gets bigger pads.
        for is_touch in [True, False]:
            browser.send("Emulation.setTouchEmulationEnabled", enabled=is_touch)
            for width, height in windows(drawn=20):
                browser.resize(width, height)
                faults += [f"{screen}, {width}x{height}: {it}" for it in browser.run(FIND_FAULTS)]
        browser.resize(390, 700)

if faults:
    sys.exit("\n".join([*faults[:20], f"There are {len(faults)} faults in all."]))
