#!/usr/bin/env python3
"""Whatever is on the screen, a restart of the graphics changes neither the picture nor the clock."""

from helpers.interruptions import GPU, expect_no_harm, look, restart_graphics

# By then the parents' first remark has gone. It fades by the wall clock, with or without a picture.
LANDING = 6  # seconds


def play(game, interrupt):
    def after_interruption():
        interrupt(game)
        game.wait(0.3)
        return look(game)

    game.open_title(records=[[1, 1704]])
    game.click("Drop in")
    game.wait(LANDING)

    # These are before the first stroke, in a climb and on its map.
    yield after_interruption()
    game.hold("right", 2)
    yield after_interruption()
    yield after_interruption()

    # These are in a showing, in the picker, in a race and at dusk.
    for button in ["Show me a way", "Thickets"]:
        game.click(button)
        game.wait(LANDING)
        yield after_interruption()
    game.click("1. Fresh Out")
    game.wait(3)
    game.hold("right", 2)
    yield after_interruption()
    game.click("Carry on")
    game.wait(70)
    yield after_interruption()


expect_no_harm(play, restart_graphics, flags=GPU)
