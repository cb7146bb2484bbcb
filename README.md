# Wet Chick Climbing

You're a hoatzin chick that has dropped into the river to dodge a hawk, and you have to claw your way
up a thicket to the nest before dusk. The thicket is printed in two inks. Teal is each branch at
rest, and pink is where it would sag under you right now. You get lighter as you drip, so the pink
rises and the routes change.

The game is a web page, written in Stet. Stet's pages are experimental, and this one has only been
tried in Chromium.

## Your first climb

Run this in the project's folder, and open the address that it prints.

    stet run

Press "Drop in", and wait for the chick to land in the river. Then hold these keys in turn.

1. Hold → for 3 seconds, to swim to the root and climb it.
2. Hold ← for 5 seconds. The cane bows under you, and you cross at its ring to the bough.
3. Hold → for 5 seconds, to climb the second cane, which rises as you dry.
4. Hold ← for 4 seconds, to walk into the nest.

A card says "Home before dusk", and gives your time, which is about 16 seconds.

| Key | What it does |
|-|-|
| ← → or A D | You swim or climb. |
| ↓ or S | You stand and shake, which dries you four times as fast. |
| M | The map shows the whole thicket, and the clock stops. From there you can watch a way up. |
| R | You start over. |

The buttons on the screen do the same, and "Thickets" opens the picker, which lists the thickets and
your best times. Once you have a time for a thicket, your sister races you up it.

## What is proved, and what is only tested

A climb moves in ticks, 120 to a second, and the proofs are about what each tick does. They show that
branches bend onto the pink, that every thicket which opens has a way home and no trap, that a fall
only costs time and a soaking, and that adding a best time never spoils another.

Three gaps apply to every proof.
- It's only tested that the page runs those ticks, with the keys that you hold.
- Nothing on the screen is proved. Tests read back the canvas, the cards and the hints.
- No proof rules out a panic.

Each rule below lists what's proved, what's checked each time that a thicket is grown, and what's only
tested. Whatever isn't listed as proved has no proof.

## The rules

A *hold* is one of 41 evenly spaced places on a branch that a claw can grab. A *stride* is how far the
chick climbs in a tick, which is proved to be no more than about two pixels. *The start* is the middle
of the river. In a *showing*, the game steers the chick, so that you can watch a way up.

### Branches bend exactly where the pink promised

- Proved: from its base to your feet, your branch lies exactly on your pink, even if your sister is on
  it too. You're always on the solid part of the pink. As you dry, the pink never drops or gets shorter.
- Proved: none of your branch sags below your pink, unless she's further out on it and wetter. Then the
  wood beyond you can lie well below your pink until you get there, but never below where her own pink
  would be.
- Only tested: how far a weight bends a branch, how far along a twig bears it, how far a claw reaches,
  how fast the chick moves, and that it climbs the way that the arrow key points.
- Only tested: the printed chick stands on the bent branch, and your sister rides on that same wood.
  After a crossing, the picture takes 0.14 seconds to settle. The tests follow the chick all the way
  up three climbs, one of them deep and one on a phone's screen.

### A ring means that you can cross

A ring marks a pink tip that reaches another branch's teal. It's plain if the tip reaches the same
branch at every weight, and starred otherwise, so a twig's is always starred. A cross marks how far a
twig will bear you.

- Proved: a tip has a ring exactly when it bears the chick, and another branch has a hold in reach
  that bears it too. A crossing takes the nearest such hold.
- Proved: while its branch has a ring, a chick that heads for the tip never stalls, teeters or falls.
  At the tip it crosses to the hold that the ring stood for, unless it gets home first.
- Proved: there are no shortcuts. The chick changes branch only within a stride of a ring or a base,
  climbs out only at the foot of a root, and gets home only from within two strides of the nest. No
  stride steps over the nest.
- Proved: backing off a root leads to the river, and backing off any other branch leads to the nearest
  hold in reach.
- Only tested: which rings are starred, and that the climb and the map print the same rings.

### The chick comes out sodden, and grows lighter with every drip

- Proved: it climbs out sodden. Each tick on a branch then takes off one drip, or four if it's shaking,
  until it's dry. A rain-filled leaf overhead soaks it again, and never runs out. Only a leaf or the
  river makes it heavier.

### A fall only costs time and a fresh soaking

The clock starts with your first stroke, and dusk ends the climb. The parents have six remarks on a
fall, which go round again, including the one that counts to three.

- Proved: the chick only falls from the end of the solid pink, on a branch with no ring, after it has
  teetered there for 0.7 seconds while you push outward without a break.
- Proved: it falls straight down until it's in the river, sodden, and from there it can always swim
  back to the start. Each fall is counted once, and adds no penalty to the clock. Nothing in a climb
  changes the thicket.
- Proved: a chick can't get home after dusk.

### The hint in the river leads onto a root

You climb a root only by swimming toward its bank. The hint goes by the foot of the nearest root, or
the right-hand one on a tie. From that foot's bank side it sends you under the root and back, and from
anywhere else straight to it. Until your first fall, the thicket's own advice shows there instead.

- Proved: a swimmer that heads for the bank never passes a root's foot without climbing out.
- Proved: in any thicket, a chick that always swims the way that the hint says, left or right, climbs
  out onto a root. Dusk may come first.
- Only tested: when the hint says "under the root", and all of the other hints and the gauges.

### Every thicket has a route to the nest

There are two series. The riverbank has seven thickets that each teach something, and the deep series
has three that are laid out by hand. Each then goes on without end with wild ones, which are shuffled
from hand-drawn pieces. "Drop in" and "Go deeper" open the first unfinished thicket of their series,
and "Next thicket" stays in its series. The picker lists each as far as its first unfinished wild one.

- Checked: a search finds a route, which is replayed by the game's own rules and has to get home on
  its very last tick. No ring may lead back to an earlier branch, and every root's foot has to be short
  of the bank.
- Proved: no thicket opens without passing those checks, and dusk allows over three times as long as
  the route takes. In any climb, a chick that's at the start with a third of its daylight left gets
  home by that route.
- Proved: nowhere is a trap. From anywhere in any climb, pushing on to each tip and swimming back after
  a fall ends in the nest or at the start. Dusk may come first.
- Only tested: that a thicket passes the checks. The tests grow every lesson, over 200 wild thickets,
  and every pair of middle pieces, mirrored or not, at each extreme of width and of height. One that
  failed would open as its series' spare, which is always the same and is tested too.
- Only tested: the chick drops in at the start, and a leaf is the quick way through thicket 3.

### Every deep thicket has a wet, a dry and a mixed way home

A climb's kind is counted from when the chick last came out of the river. So a fall, or backing down a
root, wipes the slate while the clock runs on.

| Kind | When |
|-|-|
| Dry | No leaf has soaked the chick. |
| Wet | A leaf has, and the gauge has never got down to "Fluffy". |
| Mixed | The climb is neither of those. |

Each storey has the wet way on one side, on stout wood under leaves, and the dry way on the other,
mostly on twigs. They can swap sides at a fork, and the map doesn't trace them. The mixed way is your
sister's. It changes from wet to dry in Deep 1, backs up to a leaf in Deep 2, and changes twice in
Deep 3, whose wet way also has a ring that leads nowhere.

- Proved: a climb's kind is the one that the table gives, counting every tick.
- Checked: each way is replayed, and has to get home as its own kind with no fall. The mixed one has to
  take at most nine tenths as long as either other.
- Proved: no deep thicket opens without passing these checks too, and dusk allows over three times as
  long as its slowest way. A chick that's at the start with a third of its daylight left gets home by
  whichever way it follows, with no more falls, and the climb is then of that way's kind.
- Only tested: a deep thicket passes the checks, and is at least as tall as thicket 4. Its wet and dry
  ways share at most a quarter of either's branches, and at least two tips fork between them. On a
  390x700 map, at least two thirds of each is 20 pixels or more from the other. The tests grow Deep 1
  to Deep 53, others far down the river, and all 90 wild layouts at the least and the most stretch.
- Only tested: just heading for each tip gets a chick up none of the first 53.
- Neither proved nor tested: that no quicker way exists, since the search treats chicks that are nearly
  alike as one. Nor is it tested that each opens within a second, though the first 53 were timed by
  hand at under 0.4 seconds.

### Your best times are yours, and they're kept

Your browser keeps a best time for each riverbank thicket, and one for each kind of climb in a deep
thicket, where any kind finishes it. A deep closing card names your climb's kind, and shows your best
for that kind. If a save fails, a notice stays until you dismiss it, even over a button.

- Proved: the page saves a time only when you're playing and your own chick is in the nest, and your
  clock stops there.
- Proved: adding a time never loses a best or makes one worse. It changes only the best for one
  thicket, and in a deep one only the best for the kind of climb that you made.
- Only tested: the page saves your time and not your sister's, whoever is home first, and saves it
  under the thicket that's open. The tests steer up each way of Deep 1 to the tick, and read the times
  back from the closing card and the picker.
- Only tested: each series is stored separately, and a time that an earlier version saved still shows.
  The first twelve thickets keep their height, their number of branches, their sister's time and their
  dusk, so that such a time still means something.

### Your sister races you, and is home in exactly her time

In either series, a climb is a race if you had a saved time for that thicket, of any kind, when it
began. She waits at the start until your first stroke, and then follows her route, pauses and all. She
stops for the map and the picker, but not for your falls, and "Start over" starts you both.

She has a teal head, a big bow, and teal down that shows how wet she is. She stands on the wood and
bends it, but makes no sound and never hides a ring. The pink, the rings and the camera are still
yours. In the river she's printed a chick's length to your left, which she has made up by the time that
she reaches a root. The nest has room for you both.

The closing card gives her time, which in a deep thicket is always the mixed way's. It says who won and
by how much, or "A dead heat.", going by the two times as it shows them, to a tenth of a second. A dead
heat gets the parents' verdict on a fast climb, so they never say that she was faster. The card at dusk
shows no times, and says nothing of the race.

- Proved: she follows her route by your clock, whatever you do, so she's home exactly when it reaches
  the route's time. If you're home first, she goes on at the same pace.
- Proved: your chick moves as it would alone, and a showing and the title have no sister.
- Only tested: what the card says, what makes a race, that the map and the picker stop her, and that
  she finishes behind the card.
- Only tested: how she's printed, and that she asks for no sound. The tests read back her bow, her
  down, the wood under her and her seat.

### Watching a way up never changes your climb

"Show me a way" plays your sister's route, and in a deep thicket it has a button for each way. It keeps
your climb if the clock has started and the climb isn't over. "Back to my climb" returns you to it,
paused on the map. Starting over or choosing a thicket discards it.

- Proved: the climb is kept exactly as it was, with its sister, its leaves and how dry it has been,
  however long and however often you watch. Going back restores it.
- Only tested: that the buttons do those things, and that a showing follows its way.

### Only what you're holding down steers your chick

Of all the keys and pads that are down, the latest press steers. A, S and D go by their place on a
QWERTY keyboard, and win over M and R. So on a layout such as Colemak, where R lies on a steering key,
use the button to start over.

- Proved: a new press takes over the steering, and a held key's repeats don't.
- Only tested: a key or a pad stops steering when it's let go, even on another page, behind the map or
  the picker, or with the focus on any button. The other controls are only tested too.

### Leaving the page, or losing the picture, costs you no daylight

If you leave, by Back or for another page, tab or window, every key and pad is let go. If the browser's
graphics restart, the game stands still until it can draw again, and the picture comes back as it was.
Either way, a climb that's under way waits on the map. It lasts only as long as the browser keeps the
page, so a reload loses it.

- Only tested: losing the focus pauses a climb. Other tests go Back and Forward, and crash Chromium's
  GPU process, on most screens and in a hidden tab. The game then has to be the same, pixel for pixel,
  as one that only lost the focus.

### You can see the game, and reach every button

The smallest windows are 568x232 and 320x568, and the largest font is a default size of 24 in the
browser. Where there's no room, text and buttons are smaller than your setting, but never smaller than
they are with the usual 16. High-contrast themes get no special provision.

- Only tested: within those limits, every button is wholly in sight, though the title and the picker's
  list may have to be scrolled. Each screen is measured when it has the most words, in 40 windows, with
  a mouse and with touch, and with fonts of 16, 20 and 24. The only typeface tried is DejaVu Serif.
- Only tested: the picker's "Close" stays in view, below the list. Each row fits, with its whole name
  and time, and a name that's too long for one line takes two.

The next three don't apply to a window under 320 pixels high, where a closing card may hide the family.

- Only tested: the bars leave the chick and the map in sight, and the nest and the family's faces show
  above a closing card or beside it, with the usual font and the largest.
- Only tested: on the map, a ring is at least 14 pixels across and a cross at least 10, and the whole
  family is clear of the bars. A pink arrow points at you. A smaller teal one points at your sister,
  from another side if yours is in the way. The tests read the map all the way up a low thicket and a
  tall one, in windows of many sizes.
- Only tested: in a window up to 480 pixels high, the bars move aside for any thicket's map, and a tall
  thicket gets three quarters of the height.

### Mute silences the game

- Only tested: which sounds the game asks for, and that it asks for none while it's muted. No test can
  listen to them.

## Working on it

    stet run --watch                  # serves the page, and rebuilds it as you edit
    stet prove --thorough
    stet test --thorough --scripts    # needs Chromium and Python 3, and takes about ten minutes

The code is in site/src, and the layouts are listed at the top of site/style.css.

- The rules build up from `branch` through `tangle`, `chick` and `thicket` to `climb` and `stage`.
  `promises` and `traps` have most of what's claimed about them.
- `riverbank` and `deeps` each fill in a `course`, whose plans stack `storeys`. An `address` names one
  thicket and grows it, `scout` finds its routes, and `route` replays them.
- `game` has the climb that's on show, and `frames` runs it. `steering`, `overlays`, `pausing`, `saves`
  and `easel` each have one other part of the page's life.
- `app`, `hud`, `cards` and `picker` are the views. `layout` measures them, and print/ draws the canvas.
- Tests lie beside what they test, and their shared helpers are in testing/.

The scripts in test/ play the built page in Chromium, for what a page test can't do, such as restart
its graphics, go Back and Forward, or change its font. This runs one alone.

    stet build && SITE=site/tmp/site test/large_font_through_one_race.py

The page uses the starter's look, icons, dialog, tooltips and shortcuts. Steering doesn't use
shortcuts, since it needs keys that are held. The parents' remarks aren't toasts, since each replaces
the last and goes when the climb ends. The three ways' buttons aren't tabs, since they have no panel and
pressing the one that's on starts it again. The picker isn't a data_table, since each of its rows is
one button, with nothing to sort or filter.
