# Reviews

## 2027-01-08, at 4ab70be

I played the built page in Chromium with keys, a mouse and touch, in 16 window sizes. I tried races
won, lost and tied, getting home on the last tick before dusk and one tick later, watching a way and
going back, double clicks, keys behind the picker, two tabs, a save cut short, full storage, and a
picker with 1,300 saved thickets. On the rules, I ran 1,080 races with random steering or pauses in
thickets 1 to 12 and Deep 1 to 6, and checked their tips' hints at 286 weights. In Deep 1 to 20, the
search found no wet or dry way that beats the sister, even without pauses.

No time was lost or wrong, and the sister was always home on her tick. Both bugs are in what's shown.

### Bugs

**1. Once the browser's graphics restart, the game draws nothing until it's reloaded.**
- Input: in a Chromium whose canvas uses the GPU, press "Drop in" and hold → for 1.5 s. Then restart
  the GPU process, as a driver's reset does. I sent the DevTools command `Browser.crashGpuProcess`
  to a headless Chromium that had `--enable-gpu --use-angle=swiftshader --enable-unsafe-swiftshader
  --ignore-gpu-blocklist --enable-gpu-rasterization`.
- Right answer: the picture comes back. The browser restores the canvas and says so, with
  `contextrestored`, and the game can't be played unseen.
- What it did: the thicket turned into a black box, with no branch, chick or river, and no message.
  The clock ran on, from 1:09 to 0:54. The map was black too. "Start over", another thicket and a
  resize gave only bare paper. A reload mends it, and loses the climb. I saw it in both of two tries.

**2. At 320 pixels wide, the picker's rows are cut off once thicket 2 has a time.** This is cosmetic.
- Input: with 14.2 s saved for thicket 1 and 15.0 s for thicket 2, open the picker at 320x568. The
  font was DejaVu Serif, the last one that the style sheet names.
- Right answer: the rows fit, as they do with nothing saved.
- What it did: every row of the first series lost its right edge, and the list scrolled sideways. It
  was 261 pixels wide in a space of 251. The times could still be read.

### For the owner to decide

README.md allows both of these.

- **In a race, the branch that you're on can lie far below your pink.** Race in thicket 3, steer as
  she does for 9.5 s, and let go. At 11.8 s your cane's tip is 90 of the print's pixels below its
  pink, three times a claw's reach. The most that I found was 183, in thicket 8. It works the other
  way too: in Deep 4, your pink held her 133 above where her own weight would put her. No crossing
  changes. Is that near enough to "exactly where the pink promised", and "branches sag under her"?
- **In a window under 320 pixels high, the closing card's buttons can run off the bottom.** A small
  phone on its side may leave no more, once the browser has its bars. After a race in thicket 1,
  a third of "Next thicket" is cut off at 568x260, and all but 2 pixels at 568x232. The page doesn't
  scroll. Should the card fit such a window?

## 2027-01-08, a second look, at 86d2e90

The code is as it was, so the bugs above stand. I looked at the browser's own settings and history,
frame rates, long sessions and far thickets.

- I played 36 races in the built page in Chromium, at 20, 60, 120, 144 and 240 frames a second, broken
  up at random by the map, the picker, showings and resizes. Of those, 24 were steered clumsily, and
  12 followed the ways up Deep 2, 3, 4 and 60. Each ended as the rules say, and each time was saved
  to the tick, under the right thicket and kind.
- Thickets 8 to 2,000 and Deep 54 to 500 all grow without the spare, and those deep ones pass the tests'
  checks of height, forks and ways. In the first 25 of each series, no arrow key moves the chick the
  wrong way along a branch, and no held key bounces it between two.
- I also tried Back and Forward, larger fonts, dark mode, high contrast, blocked storage, saves with
  odd values, Caps Lock, windows from 1x1 to 7680x4320, 200 restarts in a row, and half an hour of
  the game's time, over which memory leveled off.

No saved time was lost or wrong.

### Bugs

**1. After the browser's Back and Forward, a key that was held stays down, and the climb isn't paused.**
- Input: come to the game from another page, press "Drop in", and hold → for 1.2 s. While it's down,
  click the mouse's Back button. Let go of →, and click Forward. Chromium restores the page as it
  was, without reloading it.
- Right answer: nothing steers, since nothing is held down, and the climb waits on the map. That's
  what happens after a visit to another tab, and README.md lists pausing when the focus goes.
- What it did: the climb went on at once, with the right pad lit, and the chick ran by itself to a dead
  end. After R, the new climb's clock started with no key down, and read 1:07 five seconds later.
  Pressing ← didn't free it, and pressing → again did. I saw it in all of three tries. If no key is
  held, the climb still comes back unpaused.

**2. With a larger font set in the browser, buttons go off the screen, and the card hides the family.**
- Input: set Chromium's default font size to 24 ("Very large"). With 14.2 s saved for thicket 1, race
  up it at 800x600. The font was DejaVu Serif.
- Right answer: every button is in sight. README.md says that the nest and the family's faces show
  "in any window from 568x320 or 320x568 up".
- What it did: Mute was wholly off the right edge, and the page doesn't scroll. The closing card covered
  all of the family but the parents' crests. At 683x700, which is about half of a laptop's screen,
  "Thickets" was gone too, and at 568x320 so were both of the card's buttons. At size 20 ("Large"),
  Mute is gone at 660x800. At the usual size, nothing was more than 2 pixels out in 19 windows.

### For the owner to decide

- **Should the page suit a high-contrast theme?** With forced colors, the gauge's bar is empty even
  when it reads "Sodden", and the title's legend loses its teal, its pink and its star. The words and
  the canvas are unharmed.
- **Should the notice of a failed save go elsewhere?** With storage blocked, at 390x700, it covers most
  of "Next thicket" and "Climb it again" until it's dismissed. The game otherwise plays on, races too.
- **Should the parents count past three?** They say "Three. Not that anyone's counting." on the ninth
  fall as well as the third.
