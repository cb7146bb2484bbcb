#!/usr/bin/env python3
"""The time changes color 15 seconds before dusk. A page test can't read an element's color."""

from helpers.checks import expect
from helpers.game import Game

COLOR = "getComputedStyle(document.querySelector('[role=timer] b')).color"

with Game() as game:
    game.open_title()
    game.click("Drop in")
    game.wait(3)
    usual = game.run(COLOR)
    game.hold("left", 0.2)
    game.wait(54.7)
    expect((game.clock(), game.run(COLOR)), ("0:16", usual))
    game.wait(0.2)
    expect((game.clock(), game.run(COLOR)), ("0:15", "rgb(196, 17, 95)"))
