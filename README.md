# Wet Chick Climbing

A hoatzin chick has dropped into the river to dodge a hawk, and has to claw its way home before
dusk. The thicket is printed in two inks. Teal is each branch at rest, and pink is where it would sag
under you right now. You get lighter as you drip, so the pink rises and the routes change.

There are seven thickets that each teach something, and then wild ones without end, which are
shuffled from the same hand-drawn pieces. The deep thickets are a second series, with three ways home
each: three that are laid out by hand, and then wild ones without end. Your best times stay in your
browser, and once you have one for a thicket, your sister races you up it.

## Decided

These are settled.

- **The bend** is exact from the base to the chick's feet, with 0.14 seconds to settle.
- **A root** is climbed only by swimming toward its bank.
- **Steering keys** go by their place, and win over M and R. On a layout such as Colemak, where R lies
  on a steering key, use the button to start over.
- **Telling the wet way from the dry** on a 390x700 map: each storey has them on opposite sides, the
  wet one on stout wood under leaves and the dry one mostly on twigs. At least two thirds of each is
  20 pixels or more from the other. They can swap sides at a fork, and the map doesn't trace them.
- **"Harder than the last":** Deep 1's quick way changes from wet to dry. Deep 2's has to back up
  to a leaf. Deep 3's changes twice, and its wet way has a ring that leads nowhere.
- **The bars move aside** for every thicket's map in a short window, tall or not.
- **On a branch that you share,** your pink comes first. From the base to your feet the branch lies
  exactly on it, and your sister rides on that wood. If she's further out, her weight bends the rest,
  which can lie as far below your pink as her weight takes it, until you get there.
- **In the river** she's printed a chick's length to your left, so that you don't hide her. She has
  made that up by the time that she reaches a root.
- **The card at dusk** has no line about the race, since it shows no times.
- **A dead heat** gets the parents' verdict on a fast climb, so they never say that she was faster.
- **High-contrast themes** get no special provision.
- **The notice of a failed save** stays where it is, even over a button, since you can dismiss it.
- **The parents' remarks on a fall** go round again, "Three." included.

## Playing

| | |
|-|-|
| ← → or A D | Swim and climb |
| ↓ or S | Stand and shake, which dries you four times as fast |
| M | See the whole thicket, with the clock stopped. From there you can watch a way up |
| R | Start over |

The buttons on the screen do the same. Of all that's held down, the latest press steers. A, S and D go
by their place on a QWERTY keyboard.

- **A ring** marks a pink tip that reaches another branch's teal. Keep going, and you cross. At a tip
  with no ring you teeter for 0.7 seconds, and fall if you're still pushing.
- **A starred ring** depends on your weight. A ring is plain only if its tip reaches the same branch
  at every weight, so a twig's is always starred.
- **A cross** marks how far a twig will bear you.
- **A rain-filled leaf** soaks you again, and never runs out.
- **A fall** goes all the way to the river. The clock starts with your first stroke, and dusk ends
  the climb.
- **On the map,** a ring is at least 14 pixels across and a cross at least 10, however tall the
  thicket. A pink arrow points at the chick, and the whole family is clear of the bars. In a window
  up to 480 pixels high the bars move aside, and a tall thicket gets three quarters of the height.
- **In the river,** the hint goes by the foot of the nearest root, or the right-hand one on a tie. From
  that foot's bank side it sends you under the root and back, and from anywhere else straight to it.
  Until your first fall, the thicket's own advice shows there instead.
- **At the end,** the nest and the family's faces show above the closing card or beside it, in any
  window from 568x320 or 320x568 up.
- **"Show me a way"** keeps your climb, if its clock has started and it isn't over. "Back to my climb"
  returns you to it, paused on the map. Starting over or choosing a thicket discards it.
- **If you leave,** by Back or for another page, tab or window, every key and pad is let go, and a
  climb that's under way waits on the map. It lasts as long as the browser keeps the page, so not
  past a reload.
- **If the browser's graphics restart,** the game stands still until it can draw again, and then the
  picture comes back as it was. A climb that's under way waits on the map.
- **The picker's "Close"** stays in view, below the list that scrolls. Each row fits, with its whole
  name and time, and a name that's too long for one line takes two.

### Limits

- **The smallest windows** are 568x232 and 320x568. From either up, every button is wholly in sight,
  though the title and the picker's list may have to be scrolled. Under 320 pixels high, the promises
  about the chick, the map and the family don't apply, and a closing card may hide the family.
- **The largest font** is a default size of 24 in the browser. Up to that, all that's promised here
  about what shows still holds. Where there's no room, text and buttons are smaller than your setting,
  but never smaller than they are with the usual 16.

### Racing your sister

In either series, a climb is a race if you had a saved time for that thicket, of any kind, when it
began. Otherwise you climb alone, and a showing and the title always have one chick.

- **She goes by your clock.** She waits in the middle of the river until your first stroke, and then
  follows her usual route, pauses and all. She stops for the map and the picker, but not for your
  falls. A kept climb keeps her too, and "Start over" starts you both.
- **She's a real bird,** with a teal head, teal down and a big bow. Her feet are on the wood, branches
  sag under her, and her down shows how wet she is. She makes no sound. The pink and the rings are
  still yours, and she never hides a ring.
- **The camera follows you.** On the map, a smaller teal arrow points at her, from another side if
  yours is in the way.
- **The nest has room for you both.** If you're home first, she finishes behind the closing card.
- **That card says who won,** and by how much, or "A dead heat." It goes by the two times as it shows
  them, to a tenth of a second.

### Deep thickets

A climb is of one of three kinds, counted from when the chick last came out of the river. So a fall,
or backing down a root, wipes the slate while the clock runs on.

| | |
|-|-|
| Dry | No leaf has soaked the chick |
| Wet | A leaf has, and the gauge has never got down to "Fluffy" |
| Mixed | Anything else |

- **Every deep thicket** is at least as tall as thicket 4, opens within a second, and has a way home
  of each kind with no fall. The wet and dry ways share at most a quarter of either's branches, and
  at least two tips fork between them. The mixed way is the sister's, and takes at most nine tenths
  as long as either of the others. Dusk allows over three times the slowest way's time.
- **You have a best time for each kind,** and any kind finishes the thicket. The closing card names
  the climb's kind and shows your best for it. "Your sister's" is always her mixed time.
- **"Go deeper"** opens the first deep thicket that you haven't finished. The picker lists them as far
  as the first unfinished wild one, and "Next thicket" stays in its series.
- **"Show me a way"** starts with the sister's, and has a button for each way. A kept climb remembers
  its leaves and how dry it has been.

## Running it

It's written in Stet, whose pages are experimental, and it has only been tried in Chromium.

    stet run --watch                  # serves the page
    stet prove --thorough
    stet test --thorough --scripts    # needs Chromium and Python 3

The code is in site/src. The rules build up from `branch` through `tangle`, `chick` and `thicket` to
`climb`, and `promises` has most of what's claimed about them. `kinds` tells the kinds of climb apart,
and `sister` moves her in a race.
`storeys`, `plan` and `riverbank` grow the thickets, `deep_storeys` and `deeps` grow the deep ones, and
`address` names one of either series. `scout` finds their routes, and `traps` shows that they have no
trap. `stage` says whose climb is on show, `game` has the page's state, and print/ draws the canvas.

The scripts in test/ play the built page in Chromium, for what a page test can't do to a browser: restart
its graphics, go Back and Forward, and change its font. To run one alone:

    stet build && SITE=site/tmp/site test/large_font.py

## The rules that it keeps

A climb moves in ticks, 120 to a second, and the proofs are about what each tick does. All of the rules
below share three gaps:
- It's only tested that the page runs those ticks, with the keys that you hold.
- Nothing on the screen is proved. That the canvas, the cards and the hints show what the rules say is
  only tested, by reading back pixels and text.
- No proof rules out a panic.

A *hold* is one of 41 evenly spaced places on a branch that a claw can grab. A *stride* is how far the
chick climbs in a tick, which is proved to be no more than about two pixels. *The start* is the middle
of the river.

**Branches bend exactly where the pink promised.**
- Proved: from its base to your feet, your branch lies exactly on your pink, even if your sister is on
  it too. You're always on the solid part of the pink. As you dry, the pink never drops or gets shorter.
- Proved: none of your branch sags below your pink, unless she's further out on it and wetter. Then the
  wood beyond you can lie well below your pink, but never below where her own pink would be.
- Proved: a tip has a ring exactly when it bears the chick, and another branch has a hold in reach
  that bears it too. A crossing takes the nearest such hold.
- Proved: while its branch has a ring, a chick that heads for the tip never stalls, teeters or falls.
  At the tip it crosses to the hold that the ring stood for, unless it gets home first.
- Proved: there are no shortcuts. The chick changes branch only within a stride of a ring or a base,
  climbs out only at the foot of a root, and gets home only from within two strides of the nest.
- Proved: a swimmer that heads for the bank never passes a root's foot without climbing out. Backing
  off a root leads to the river, and backing off any other branch to the nearest hold in reach. No
  stride steps over the nest.
- Only tested: how far a given weight bends a branch, how far along a twig bears it, how far a claw
  reaches, how fast the chick moves, and that it climbs the way that the arrow key points.
- Only tested: that the printed chick stands on the bent branch, all the way up three climbs, one of
  them deep and one on a phone's screen. After a crossing, the picture takes 0.14 seconds to settle.

**The chick comes out sodden, and grows lighter with every drip.**
- Proved: it climbs out sodden. Each tick on a branch then takes off one drip, or four if it's shaking,
  until it's dry, except that a leaf overhead soaks it. Only a leaf or the river makes it heavier.

**Every thicket has a route to the nest.**
- Checked whenever a thicket is grown: a search finds a route, which is replayed by the game's own
  rules. No ring may lead back to an earlier branch, and every root's foot has to be short of the
  bank. It's proved that no thicket opens without passing those checks, and that dusk allows over
  three times as long as the route takes.
- Proved: in any climb, a chick that's at the start gets home by that route if a third of its daylight
  is left.
- Proved: nowhere is a trap. From anywhere in any climb, pushing on to each tip and swimming back after
  a fall ends in the nest or at the start. Dusk may come first.
- Only tested: that a thicket passes those checks. The tests grow every lesson, over 200 wild
  thickets, and every pair of middle pieces, mirrored or not, at each extreme of width and of height.
  A thicket that failed would open as a spare one, which is always the same and is tested too.
- Only tested: that the chick drops in at the start, that "Show me a way" follows the route, and that a
  leaf is the quick way through the third thicket.

**Every deep thicket has a wet, a dry and a mixed way home before dusk.**
- Checked whenever one is grown: each way is replayed by the game's own rules, and has to get home as
  its own kind with no fall. The mixed one has to take at most nine tenths as long as either other.
  It's proved that no deep thicket opens without passing these checks and those above, and that
  dusk allows over three times as long as its slowest way.
- Proved: in any climb of a deep thicket, a chick that's at the start with a third of its daylight left
  gets home by whichever way it follows, with no more falls, and the climb is then of that way's kind.
- Only tested: that a deep thicket passes those checks, and its height, its forks, and how little its
  wet and dry ways share. The tests grow Deep 1 to Deep 53, others far down the river, and all 90 wild
  layouts at the least and the most stretch. One that failed a check would open as a spare, which is
  tested too. They also find that just heading for each tip gets a chick up none of the first 53.
- Neither proved nor tested: that no quicker way exists, since the search treats chicks that are nearly
  alike as one. The time to open was measured by hand, at under 0.4 seconds for each of the first 53.

**A time is saved only under the kind of climb that you really made.**
- Proved: a climb's kind is the one that the table under "Deep thickets" gives, counting every tick
  since the chick was last in the river. Adding a deep time to your bests changes only the best for
  that kind, in one thicket.
- Only tested: that the page adds it under the thicket that's open. The tests steer the page up each
  way of Deep 1, to the tick, and read the times back from the closing card and the picker.

**Your sister gets home in exactly the time that the card gives for her, whatever you do.**
- Checked whenever a thicket is grown: her route gets home on its very last tick, and no sooner.
- Proved: she follows that route by your clock, so she's home exactly when it reaches the route's time.
  If you're home first, she goes on at the same pace.
- Proved: your chick moves as it would alone, a kept climb keeps her as she was, and a showing and the
  title have no sister.
- Only tested: that the card shows that time and who won, that a saved time is what makes a race, that
  the map and the picker stop her, and that the page goes on ticking behind the card.
- Only tested: how she's printed. The tests read back her bow, her down, the wood under her, her seat
  and her arrow, and find that she asks for no sound.

**Her time is never saved as yours.**
- Proved: the page saves a time only once your own chick is in the nest, and your clock stops there.
- Only tested: that the time that's saved is yours and not hers, whether she's home before you or after.

**Today's thickets and your saved times stay as they are.**
- Only tested: the first twelve thickets keep their height, their number of branches, their sister's
  time and their dusk, and a time that was saved before still shows. Deep times are saved separately.

**A fall only costs time and a fresh soaking.**
- Proved: a falling chick goes straight down until it's in the river, sodden. From there it can
  always swim back to the start. Nothing in a climb changes the thicket. A fall adds no penalty to
  the clock, and each is counted once.
- Proved: the chick only falls from the end of the solid pink, on a branch with no ring, after it has
  been pushed outward there for 0.7 seconds without a break.

**From anywhere in the river, doing what the hint says gets you onto a root.**
- Proved: in any thicket, a chick that always swims the way that the hint's words say, left or right,
  climbs out onto a root. Dusk may come first.
- Only tested: when the hint says "under the root".

**Watching a way up never changes your climb or your best times.**
- Proved: a climb that's under way is kept exactly as it was, however long and however often you watch,
  and going back restores it. The page never saves a time unless you're playing.
- Only tested: that the buttons do those things, and that you come back to a paused map.

**The map has a ring exactly where the climb has one.**
- Only tested: the same code draws both, and the tests read each tip back from both and compare it with
  the rule above. They measure the map's rings and crosses too, and look for its arrow and the family,
  all the way up a low thicket and a tall one, in windows of many sizes.
- Only tested: that a ring is starred exactly when its tip doesn't reach the same branch at every
  weight, and that a tall map gets three quarters of a short window.

**Leaving the page, or losing the picture, costs you neither your climb nor any daylight.**
- Only tested: that losing the focus pauses a climb. Other tests go Back and Forward, and crash
  Chromium's GPU process, on most screens and in a hidden tab. The game then has to be the same, pixel
  for pixel, as one that only lost the focus.
- A reload does lose the climb, as does a browser that doesn't keep the page while you're away.

**Only what you're holding down steers your chick.**
- Proved: a new press takes over the steering, and a held key's repeats don't.
- Only tested: that a key or a pad stops steering when it's let go, even on another page, behind the map
  or the picker, or with the focus on any button.

**Within the limits above, you can reach every button.**
- Only tested: each screen is measured when it has the most words, in 40 windows, with a mouse and
  with touch, and with fonts of 16, 20 and 24. The only typeface that was tried is DejaVu Serif.

**The rest.**
- Proved: a chick can't get home after dusk.
- Proved: adding a time to your bests never loses one, makes one worse or changes another thicket's.
  That the page then stores them, and reads them back, is only tested.
- Only tested: the other controls and hints, and the gauges.
- Only tested: that the bars and cards leave the chick, the map and the family in sight, with the usual
  font and the largest, and that the picker's rows fit and "Close" stays in view.

No test can listen to the sound. One checks which sounds the game asks for instead, and that it asks
for none while it's muted.

## Stet's parts

The page uses the starter's look, icons, dialog, tooltips and shortcuts. Steering doesn't use
shortcuts, since it needs keys that are held. The parents' remarks aren't toasts, since each replaces
the last and goes when the climb ends. The three ways' buttons aren't tabs, since they have no panel and
pressing the one that's on starts it again. The picker isn't a data_table, since each of its rows is
one button, with nothing to sort or filter.
