"""Takes the game through each of its screens, and measures what's on them."""

import random

from .checks import expect
from .game import DEEP_WAY, WAY_HOME

# Lists what's wrong with the buttons and the slips of paper. The title and the picker's list may
# scroll, so each of their buttons is scrolled to first.
FIND_FAULTS = """{
  const faults = [], scope = document.querySelector('dialog') ?? document.querySelector('main')
  const parts = [scope, ...scope.querySelectorAll('*')]
    .filter(it => it.matches('button, .slip, .remark, .series'))
  for (const part of parts) {
    if (part.matches(':is(.title, .series) button')) part.scrollIntoView({block: 'center'})
    const box = part.getBoundingClientRect()
    const name = part.ariaLabel ?? part.innerText.split("\\n")[0]
    const report = fault => faults.push(`"${name}" ${fault}`)
    const corners = [box.left + 2, box.right - 2]
      .flatMap(x => [box.top + 2, box.bottom - 2].map(y => document.elementFromPoint(x, y)))
    if (box.left < 0 || box.top < 0 || box.right > innerWidth || box.bottom > innerHeight) {
      report('runs off the screen')
    } else if (!part.matches('.remark') && !corners.every(it => part.contains(it))) {
      report('is covered')
    }
    if (part.scrollWidth > part.clientWidth) report('is too narrow for what it holds')
  }
  faults
}"""

def each_screen(game):
    """Stops on each screen when it has the most words, and yields its name."""
    game.open_title(
        records=[[number, 12348] for number in range(1, 13)],
        deep_records=[[[1, kind], 12348] for kind in ["wet", "dry", "mixed"]],
    )
    yield "the title"
    game.click("Thickets")
    game.until("document.querySelector('dialog').getAnimations().length == 0")
    yield "the picker"
    game.click("1. Fresh Out")
    game.land()
    yield "the longest advice"
    game.click("Map")
    yield "the first map"
    game.click("Carry on")
    game.climb(WAY_HOME)
    expect(game.texts(".result"), ["Your sister won by 0.9 s."])
    yield "a race's card"

    # These have the longest names, and the widest word.
    for title in ["2. The Thinnest Twig", "6. No Dawdling", "Deep 3. The False Floor"]:
        game.open_thicket(title)
        game.land()
        yield f"the start of {title}"
        game.hold("left", 1)
        game.click("Map")
        yield f"the map of {title}"
    game.click("Show me a way")
    game.land()
    yield "a deep showing"
    game.click("Back to my climb")
    game.click("Carry on")
    game.wait(160)
    expect(game.texts("h2"), ["Dusk got there first"])
    yield "the card at dusk"

    # The odd millisecond keeps any frame from ending just where a tick does.
    game.open_thicket("Deep 1")
    game.wait(6.001)
    for key, ticks in [("left", 1), ("right", 1), (None, 1798), *DEEP_WAY]:
        game.hold(key, ticks / 120) if key else game.wait(ticks / 120)
    expect(game.texts(".verdict :is(h2, q, .result)"), [
        "Home by the mixed way",
        "Your sister did it faster, and she was an egg.",
        "Your sister won by 15.0 s.",
    ])

    # The longest name is borrowed, which saves steering up a second deep thicket.
    game.run("document.querySelector('h1').textContent = 'Deep 3. The False Floor'")
    yield "a deep race's card"


def windows(drawn):
    """The smallest, those on each side of where style.css changes its layout, and `drawn` more."""
    rng = random.Random(1)
    sizes = [(320, 568), (360, 568), (640, 561), (641, 561), (1280, 720)]

    # A large font fills these both across and down.
    sizes += [(450, 710), (640, 361), (640, 540), (756, 630), (780, 561), (991, 561), (1008, 480)]
    for height in [232, 289, 290, 319, 320, 480, 481, 560]:
        sizes += [(568, height), (641, height)]
    for _ in range(drawn // 2):
        sizes.append((rng.randint(568, 1100), rng.randint(232, 750)))
        sizes.append((rng.randint(320, 700), rng.randint(568, 1000)))
    return sizes
