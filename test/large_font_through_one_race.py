#!/usr/bin/env python3
"""Races up the first thicket, with a large default font set in the browser."""

from helpers.checks import expect
from helpers.game import WAY_HOME, Game
from helpers.screens import FIND_FAULTS
from helpers.sights import THICKET_1, expect_family_in_sight, in_window


def race(game, font_size, width, height):
    game.set_font_size(font_size)
    game.resize(width, height)
    game.open_title(records=[[1, 1704]])
    game.open_thicket("1. Fresh Out")
    game.wait(3)
    for key, seconds in WAY_HOME:
        game.key_down(key)
        for _ in range(round(seconds * 10)):
            expect(game.run(FIND_FAULTS), [])
            game.wait(0.1)
        game.let_go()

    expect(game.texts(".verdict button"), ["Next thicket", "Climb it again"])
    game.wait(2)
    expect_family_in_sight(game, THICKET_1)


with Game() as game:
    for width, height in [(320, 568), (390, 700), (568, 320), (683, 700), (800, 600)]:
        race(game, 24, width, height)
    race(game, 20, 660, 800)

    game.set_font_size(24)
    game.resize(1280, 720)
    expect(game.font_size("[role=timer]"), 24)

    # Behind the title, the chick starts in the middle of what the card leaves.
    game.open_title()
    edge = game.run("document.querySelector('.title').getBoundingClientRect().right")
    expect(round(in_window(game, 0, 0)[0]), round((edge + 1280) / 2))
