# Reviews

## 2027-01-08, at 4ab70be

I played the built page in Chromium with keys, a mouse and touch, in 16 window sizes. I tried races
won, lost and tied, getting home on the last tick before dusk and one tick later, watching a way and
going back, double clicks, keys behind the picker, two tabs, a save cut short, full storage, and a
picker with 1,300 saved thickets. On the rules, I ran 1,080 races with random steering or pauses in
thickets 1 to 12 and Deep 1 to 6, and checked their tips' hints at 286 weights. In Deep 1 to 20, the
search found no wet or dry way that beats the sister, even without pauses.

No time was lost or wrong, and the sister was always home on her tick. Both bugs are in what's shown.

### Bugs

**1. Once the browser's graphics restart, the game draws nothing until it's reloaded.**
- Input: in a Chromium whose canvas uses the GPU, press "Drop in" and hold → for 1.5 s. Then restart
  the GPU process, as a driver's reset does. I sent the DevTools command `Browser.crashGpuProcess`
  to a headless Chromium that had `--enable-gpu --use-angle=swiftshader --enable-unsafe-swiftshader
  --ignore-gpu-blocklist --enable-gpu-rasterization`.
- Right answer: the picture comes back. The browser restores the canvas and says so, with
  `contextrestored`, and the game can't be played unseen.
- What it did: the thicket turned into a black box, with no branch, chick or river, and no message.
  The clock ran on, from 1:09 to 0:54. The map was black too. "Start over", another thicket and a
  resize gave only bare paper. A reload mends it, and loses the climb. I saw it in both of two tries.

**2. At 320 pixels wide, the picker's rows are cut off once thicket 2 has a time.** This is cosmetic.
- Input: with 14.2 s saved for thicket 1 and 15.0 s for thicket 2, open the picker at 320x568. The
  font was DejaVu Serif, the last one that the style sheet names.
- Right answer: the rows fit, as they do with nothing saved.
- What it did: every row of the first series lost its right edge, and the list scrolled sideways. It
  was 261 pixels wide in a space of 251. The times could still be read.

### For the owner to decide

README.md allows both of these.

- **In a race, the branch that you're on can lie far below your pink.** Race in thicket 3, steer as
  she does for 9.5 s, and let go. At 11.8 s your cane's tip is 90 of the print's pixels below its
  pink, three times a claw's reach. The most that I found was 183, in thicket 8. It works the other
  way too: in Deep 4, your pink held her 133 above where her own weight would put her. No crossing
  changes. Is that near enough to "exactly where the pink promised", and "branches sag under her"?
- **In a window under 320 pixels high, the closing card's buttons can run off the bottom.** A small
  phone on its side may leave no more, once the browser has its bars. After a race in thicket 1,
  a third of "Next thicket" is cut off at 568x260, and all but 2 pixels at 568x232. The page doesn't
  scroll. Should the card fit such a window?
