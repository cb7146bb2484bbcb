#!/usr/bin/env python3
"""With the largest font, in any window from 568x320 or 320x568 up, the bars and the cards leave
the chick, the map and the family in sight."""

from helpers.game import Game
from helpers.screens import each_screen, windows
from helpers.sights import DEEP_1, THICKET_1, expect_family_in_sight, expect_uncovered


def expect_chick_in_river(game):
    expect_uncovered(game, (-40, -70), (40, 0))


def expect_whole_map(game):
    expect_uncovered(game, (-570, -THICKET_1 - 200), (570, 0))


CHECKS = {
    "the longest advice": expect_chick_in_river,
    "the first map": expect_whole_map,
    "a race's card": lambda game: expect_family_in_sight(game, THICKET_1),
    "a deep race's card": lambda game: expect_family_in_sight(game, DEEP_1),
}

with Game() as game:
    game.set_font_size(24)
    for screen in each_screen(game):
        if screen not in CHECKS:
            continue
        for width, height in windows(drawn=10):
            if height >= 320:
                print(f"{screen}, {width}x{height}")
                game.resize(width, height)
                game.wait(2.5)
                CHECKS[screen](game)
        game.resize(390, 700)
