#!/usr/bin/env python3
"""On every screen, in any window from 568x232 or 320x568 up, and with any font up to 24, every
button is wholly in sight. Text is never smaller than it is with the usual font."""

import sys

from helpers.game import Game
from helpers.screens import FIND_FAULTS, each_screen, windows


def find_faults(game):
    for font_size in [16, 20, 24]:
        game.set_font_size(font_size)
        faults = game.run(FIND_FAULTS)
        if not 16 <= game.font_size("html") <= font_size:
            faults.append("the text is the wrong size")
        yield from (f"font {font_size}: {fault}" for fault in faults)


faults = []
with Game() as game:
    for screen in each_screen(game):
        # A touch screen gets bigger pads.
        for is_touch in [True, False]:
            game.send("Emulation.setTouchEmulationEnabled", enabled=is_touch)
            for width, height in windows(drawn=12):
                game.resize(width, height)
                faults += [f"{screen}, {width}x{height}, {it}" for it in find_faults(game)]
        game.resize(390, 700)

if faults:
    sys.exit("\n".join([*faults[:20], f"There are {len(faults)} faults in all."]))
