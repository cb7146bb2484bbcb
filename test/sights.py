"""Finds places on the print in the window, and checks that the page leaves them uncovered."""

from chromium import expect

# A frame leaves the pen set to the camera's view.
LOCATE = """(x, y) => {
  const canvas = document.querySelector('canvas')
  const at = canvas.getContext('2d').getTransform().transformPoint({x, y})
  return [at.x * innerWidth / canvas.width, at.y * innerHeight / canvas.height]
}"""

# These are how far up the print the nests are. Both thickets have the parents on the left.
THICKET_1, DEEP_1 = 890, 1870


def in_window(browser, x, y):
    return browser.run(f"({LOCATE})({x}, {y})")


def expect_uncovered(browser, top_left, bottom_right):
    (left, top), (right, bottom) = in_window(browser, *top_left), in_window(browser, *bottom_right)
    width, height = browser.run("[innerWidth, innerHeight]")
    expect(0 <= left < right <= width and 0 <= top < bottom <= height)
    covers = browser.run(f"""[...document.querySelectorAll('.slip, button')].filter(it => {{
      const box = it.getBoundingClientRect()
      return box.left < {right} && box.right > {left} && box.top < {bottom} && box.bottom > {top}
    }}).map(it => it.ariaLabel ?? it.innerText)""")
    expect(covers, [])


def expect_family_in_sight(browser, nest):
    """The places are those of site/src/cards.tests. The nest's box takes in both chicks."""
    for x, y in [(-206, -nest - 143), (-95, -nest - 134)]:
        expect_uncovered(browser, (x - 25, y - 25), (x + 25, y + 25))
    expect_uncovered(browser, (-85, -nest - 102), (85, -nest + 30))
    expect(in_window(browser, 66, 0)[0] - in_window(browser, -66, 0)[0] > 50)
