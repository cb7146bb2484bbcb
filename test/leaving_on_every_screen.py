#!/usr/bin/env python3
"""However the player leaves, from whichever screen and with whatever held down, the game is the
same on their return as if it had only lost the focus, and nothing steers."""

from helpers.checks import expect
from helpers.interruptions import expect_no_harm, go_back_and_forward, go_on_and_back, look

# Each screen has the buttons that lead to it from a climb, and those that lead back.
SCREENS = [
    ([], ["Carry on"]),
    (["Map"], ["Carry on"]),
    (["Thickets"], ["Close", "Carry on"]),
    (["Map", "Show me a way"], ["Back to my climb", "Carry on"]),
    (["Start over"], []),
]


def play(game, leave):
    game.open_title(records=[[1, 1704]])
    game.click("Drop in")
    for key in ["left", "right", "down", None]:
        game.wait(3)
        game.hold("left", 0.2)
        for there, back in SCREENS:
            if key:
                game.key_down(key)
            for button in there:
                game.click(button)
            if not key and game.texts(".pads") and "Thickets" not in there:
                game.mouse_down("Right")
            leave(game)
            game.wait(1)
            for button in back:
                game.click(button)
            game.wait(0.3)
            expect(game.lit_pads(), [])
            yield look(game)


expect_no_harm(play, go_back_and_forward, go_on_and_back)
