"""Finds places on the print in the window, and checks that the page leaves them uncovered."""

from .checks import expect

# A frame leaves the pen set to the camera's view.
LOCATE = """(x, y) => {
  const canvas = document.querySelector('canvas')
  const at = canvas.getContext('2d').getTransform().transformPoint({x, y})
  return [at.x * innerWidth / canvas.width, at.y * innerHeight / canvas.height]
}"""

# These are how far up the print the nests are. Both thickets have the parents on the left.
THICKET_1, DEEP_1 = 890, 1870


def in_window(game, x, y):
    return game.run(f"({LOCATE})({x}, {y})")


def expect_uncovered(game, top_left, bottom_right):
    (left, top), (right, bottom) = in_window(game, *top_left), in_window(game, *bottom_right)
    width, height = game.run("[innerWidth, innerHeight]")
    expect(0 <= left < right <= width and 0 <= top < bottom <= height)
    covers = game.run(f"""[...document.querySelectorAll('.slip, button')].filter(it => {{
      const box = it.getBoundingClientRect()
      return box.left < {right} && box.right > {left} && box.top < {bottom} && box.bottom > {top}
    }}).map(it => it.ariaLabel ?? it.innerText)""")
    expect(covers, [])


def expect_family_in_sight(game, nest):
    """The places are those of site/src/cards.tests. The nest's box takes in both chicks."""
    for x, y in [(-206, -nest - 143), (-95, -nest - 134)]:
        expect_uncovered(game, (x - 25, y - 25), (x + 25, y + 25))
    expect_uncovered(game, (-85, -nest - 102), (85, -nest + 30))
    expect(in_window(game, 66, 0)[0] - in_window(game, -66, 0)[0] > 50)
