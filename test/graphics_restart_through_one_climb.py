#!/usr/bin/env python3
"""Restarts the browser's graphics at each stage of one climb, even in a hidden tab. The picture
comes back as it was, and the climb still earns its time."""

from helpers.checks import expect
from helpers.game import WAY_HOME
from helpers.interruptions import (
    GPU, expect_no_harm, look, restart_graphics, restart_graphics_unseen,
)


def play(game, interrupt):
    game.open_title()
    game.wait(1)
    interrupt(game)
    game.wait(0.1)
    yield look(game)
    expect(game.texts("button"), ["Drop in", "Go deeper", "Thickets"])

    game.click("Drop in")
    game.wait(3)
    game.hold("right", 1.5)
    interrupt(game)
    game.wait(2)
    yield look(game)
    expect((game.shows_map(), game.clock()), (True, "1:09"))
    game.wait(10)
    expect(game.clock(), "1:09")

    game.click("Carry on")
    game.climb([("right", 1.2), *WAY_HOME[1:]])
    expect(game.run("localStorage.records"), '{"best_ticks":[[1,1700]]}')
    interrupt(game)
    game.wait(0.1)
    yield look(game)
    expect((game.shows_map(), game.texts("dd")), (False, ["14.2 s", "14.2 s", "13.3 s", "0"]))

    for buttons in [["Start over"], ["Thickets", "2. The Thinnest Twig"]]:
        for button in buttons:
            game.click(button)
        game.wait(0.5)
        yield look(game)


expect_no_harm(play, restart_graphics, restart_graphics_unseen, flags=GPU)
