#!/usr/bin/env python3
"""Leaves a race by Back and returns by Forward. Chromium keeps the page as it was meanwhile."""

from helpers.checks import expect
from helpers.interruptions import expect_no_harm, go_back_and_forward, look


def play(game, leave):
    game.open_title(records=[[1, 1704]])
    game.open_thicket("1. Fresh Out")
    game.wait(3)
    leave(game)
    game.wait(3)
    expect((game.shows_map(), game.clock()), (False, "1:10"))

    game.key_down("right")
    game.wait(1.2)
    leave(game)
    game.wait(3)
    expect((game.shows_map(), game.clock()), (True, "1:09"))

    # These maps show both chicks at 13.2 seconds, and at 13.3, when the sister is home.
    for seconds in [12, 0.1]:
        game.click("Carry on")
        expect(game.lit_pads(), [])
        game.wait(seconds)
        game.click("Map")
        game.wait(2)
        yield look(game)

    game.click("Start over")
    game.wait(7)
    expect(game.clock(), "1:10")

    game.hold("right", 1.2)
    leave(game)
    expect((game.shows_map(), game.clock()), (True, "1:09"))


expect_no_harm(play, go_back_and_forward)
