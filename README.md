# Wet Chick Climbing

A hoatzin chick has dropped into the river to dodge a hawk, and has to claw its way home before
dusk. The thicket is printed in two inks. Teal is each branch at rest, and pink is where it would sag
under you right now. You get lighter as you drip, so the pink rises and the routes change.

There are seven thickets that each teach something, and then wild ones without end, which are
shuffled from the same hand-drawn pieces. Your best times stay in your browser.

## Playing

| | |
|-|-|
| ← → or A D | Swim and climb |
| ↓ or S | Stand and shake, which dries you four times as fast |
| M | See the whole thicket, with the clock stopped. From there you can watch a way up |
| R | Start over |

The buttons on the screen do the same.

- **A ring** marks a pink tip that reaches another branch's teal. Keep going, and you cross. At a tip
  with no ring you teeter for 0.7 seconds, and fall if you're still pushing.
- **A cross** marks how far a twig will bear you.
- **A rain-filled leaf** soaks you again, and never runs out.
- **A fall** goes all the way to the river. The clock starts with your first stroke, and dusk ends
  the climb.

## Running it

It's written in Stet, whose pages are experimental, and it has only been tried in Chromium.

    stet run --watch                  # serves the page
    stet prove --thorough
    stet test --thorough --scripts    # needs Chromium

The code is in site/src. The rules build up from `branch` through `tangle`, `chick` and `thicket` to
`climb`, and `promises` has most of what's claimed about them. `storeys`, `plan` and `riverbank` grow
the thickets, and `scout` finds their routes. `game` has the page's state, and print/ draws the canvas.

## The rules that it keeps

The proofs are about calls that return. They don't show that nothing panics.

**Branches bend exactly where the pink promised.**
- Proved: from its base to the chick's feet, a branch lies exactly on its pink, and none of it ever
  sags lower. A chick on a branch is always on the solid part of the pink. As it dries, the pink
  never drops or gets shorter.
- Proved: walking off a ringed tip gets the hold that the ring stood for, which is in reach and bears
  the chick. That a ring appears whenever there's such a hold is only tested.
- Only tested: that the canvas shows those shapes, by reading its pixels back. After a crossing, the
  picture takes 0.14 seconds to swing the chick over and settle the new branch on its pink.

**Every thicket has a route to the nest.**
- Checked whenever a thicket is grown: a search finds a route, which is replayed by the game's own
  rules. It's proved that there's no `Thicket` without one, and that dusk allows over three times as
  long as it takes.
- Only tested: that the search succeeds. If it didn't, that thicket would refuse to open. The tests
  grow every lesson and over 200 wild thickets, and check the crossings of every pair of middle pieces.
- Only tested: that nowhere is a trap, and that a leaf is the quick way through the third thicket.

**A fall only costs time and a fresh soaking.**
- Proved: a falling chick goes straight down until it's in the river, sodden. From there it can
  always swim back to where the route starts. Nothing in a climb changes the thicket, or moves the
  clock by more than a tick at a time.
- Proved: the chick only falls while it's being pushed outward on a branch with no ring. Where it
  teeters first, and for how long, is only tested.

It's also proved that a chick can't get home after dusk, and that noting a time never loses a best
time or makes one worse. Saving those times, the controls, the hints and the gauges are only tested.
No test listens to the sound, or checks that the game pauses when its window loses the focus.

## Stet's parts

The page uses the starter's look, icons, dialog, tooltips and shortcuts. Steering doesn't use
shortcuts, since it needs keys that are held. The parents' remarks aren't toasts, since each replaces
the last and goes when the climb ends.
