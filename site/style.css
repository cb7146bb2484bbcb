/* The first half of this sheet styles each part for a roomy window. The second half has the other
   layouts. Each changes only the parts that are listed here, and adds to any above it that apply.

   Layout       Applies when                          Changes
   roomy        always
   widescreen   561 high or more, and 3:2 or wider    only the room that a large font gets
   big pads     on a touch screen, or narrow          pads
   compact      narrow or low                         text and spacing, everywhere
   narrow       up to 640 wide                        title, top bar
   low          up to 560 high                        hint, pads
   short        up to 480 high                        closing card, the bars on the map
   shallow      under 320 high, from 480 wide         top bar, the map's buttons, picker
   shallowest   under 290 high, from 480 wide         closing card

   So a laptop is roomy or widescreen, an upright phone is compact and narrow, and a phone on its
   side is compact, low and short.

   If you move a limit, move the windows on each side of it in test/helpers/screens.py and
   src/cards.tests. src/layout.stet has the limits of narrow and short too. */

@import "stet/look";

@palette { color: #008a8c }

/* These are the inks and the paper of src/print/press.stet. */
:root {
  --paper: #f7f0df;
  --teal: #008a8c;
  --pink: #ff4f9e;
  --both: #102a56;
  --radius: 3px;
  --font-sans: "Iowan Old Style", Charter, Georgia, "DejaVu Serif", serif;
  --font-heading: Rockwell, "Roboto Slab", Georgia, "DejaVu Serif", serif;
}

/* Every size below is a multiple of this one. It's the browser's own font where there's room, and
   otherwise the largest at which the layout fits, down to the usual 16px.

   So each layout says how many rems it needs, across and down. Most take the smallest window that
   they're meant for, divided by 16, since they're known to fit there. Raise a number if a part
   grows, and a large font then pushes a button off the screen or a card over the family. The
   scripts in test/ that have "in_sight" in their names look for both. Too high a number only
   shrinks a large font sooner than it has to. */
:root { font-size: min(1rem, max(16px, min(100vw / var(--rems-across), 100dvh / var(--rems-down)))) }


/* ROOMY. The top bar has one row, which measures about 39 across at its widest, and 42 leaves some
   slack. 35 down is 560 / 16, and has room for the family above the tallest closing card. */
:root { --rems-across: 42; --rems-down: 35 }

body { background: var(--paper) }

main {
  position: fixed;
  inset: 0;
  display: flex;
  flex-direction: column;
  gap: 0.75rem;
  padding: 1rem;
  color: var(--both);
  -webkit-user-select: none;
  user-select: none;
}

canvas { position: absolute; inset: 0; z-index: -1; width: 100%; height: 100% }
h1, h2, p { margin: 0 }

/* Every slip of paper and every button is printed a little out of register. */
.slip, button {
  border: 2px solid var(--both);
  border-radius: var(--radius);
  background: var(--paper);
  color: var(--both);
  box-shadow: 3px 4px 0 var(--pink);
}

.slip { padding: 0.45rem 0.8rem }
button { height: auto; min-height: 2.75rem; padding: 0 1rem; font-size: 1rem; font-weight: 700 }
button:hover { background: #fbd5d8 }
button:focus-visible { outline: 3px solid var(--teal); outline-offset: 2px }
button.primary { background: var(--both); color: var(--paper) }
button:active, button[aria-pressed="true"] { translate: 2px 3px; box-shadow: 1px 1px 0 var(--pink) }
button[aria-pressed="true"] { background: #fba9c4 }
button svg { width: 1.3rem; height: 1.3rem }
.choices { display: flex; flex-wrap: wrap; justify-content: center; gap: 0.75rem }
.ways { display: flex; gap: 0.4rem }

/* The title */
.title { display: grid; gap: 1.1rem; width: 25rem; margin: auto 1rem; padding: 1.75rem; overflow-y: auto; font-size: 1rem }
.title .choices { justify-content: start }
.title small { color: inherit }

/* The title dries out as the chick does. */
.title h1 {
  font-size: 3.9rem;
  font-weight: 900;
  line-height: 1;
  letter-spacing: -0.04em;
  color: var(--teal);
  text-shadow: 0.03em 0.05em 0 var(--pink);
  animation: dry-out 12s ease-out;
}

@keyframes dry-out { from { text-shadow: 0.05em 0.16em 0 var(--pink) } }
@media (prefers-reduced-motion: reduce) { .title h1 { animation: none } }

.legend { display: grid; gap: 0.5rem; margin: 0; padding: 0 }
.legend li { display: grid; grid-template-columns: 2.6rem 1fr; gap: 0.7rem; align-items: center; margin: 0 }
.swatch { height: 0.5rem; border-radius: 1rem }
.swatch.teal { background: var(--teal); rotate: -16deg }
.swatch.pink { background: var(--pink); rotate: 14deg }
.swatch.ring { justify-self: center; width: 1.4rem; height: 1.4rem; border: 3px solid var(--both) }

.swatch.star {
  justify-self: center;
  border-radius: 0;
  width: 2.1rem;
  height: 2.1rem;
  margin-block: -0.2rem;
  background: radial-gradient(closest-side, var(--paper) 36%, var(--both) 38%);
  clip-path: polygon(100% 50%, 78% 61%, 85% 85%, 61% 78%, 50% 100%, 39% 78%, 15% 85%, 22% 61%, 0% 50%, 22% 39%, 15% 15%, 39% 22%, 50% 0%, 61% 22%, 85% 15%, 78% 39%);
}

/* The top bar */
.top-bar { display: grid; grid-template-columns: 1fr auto 1fr; gap: 0.6rem; align-items: center }
.top-bar h1 { justify-self: start; font-size: 1.05rem; font-weight: 700; line-height: 1.5 }
.tools { display: flex; justify-self: end; gap: 0.55rem }
.tools button { width: 2.75rem; padding: 0 }
.gauges { display: flex; justify-content: space-between; gap: 1.25rem; font-size: 1rem; white-space: nowrap }
.gauges b { font-variant-numeric: lining-nums tabular-nums }
.late b { color: #c4115f }
.wetness { display: grid; grid-template-columns: 5.2em 5.5rem; align-items: center }
.level { height: 0.8rem; border: 2px solid var(--both); background: #fba9c4 }
.level span { display: block; height: 100%; background: var(--both) }

/* The parents are somewhere above, so their speech bubble points up. */
.remark {
  position: relative;
  align-self: center;
  margin-top: 0.6rem;
  padding: 0.4rem 1rem;
  border-radius: 1.2rem;
  background: var(--both);
  color: var(--paper);
  font-size: 1rem;
  font-style: italic;
  rotate: -1.5deg;
  quotes: none;
}

.remark::before {
  content: "";
  position: absolute;
  inset: -0.9rem auto auto 45%;
  width: 1.1rem;
  height: 1rem;
  background: inherit;
  clip-path: polygon(0 100%, 85% 0, 100% 100%);
}

/* The bottom bar */
.bottom-bar { display: grid; justify-items: center; gap: 0.75rem; margin-top: auto; text-align: center; font-size: 1rem }
.pads { display: flex; gap: 0.75rem }
.pads button { min-width: 4.5rem; touch-action: none; -webkit-touch-callout: none }

/* A closing card */
.verdict { display: grid; gap: 0.9rem; width: min(34rem, 100%); padding: 1.1rem 1.25rem 1.3rem }
.verdict h2 { font-size: 1.8rem; font-weight: 900; color: var(--teal) }
.verdict q { font-size: 1.15em; font-style: italic }
.verdict .result { font-size: 1.15em; font-weight: 700; color: var(--teal) }
.verdict dl { display: flex; justify-content: space-evenly; gap: 0.5rem; margin: 0 }
.verdict dt { font-size: 0.8rem; color: inherit }
.verdict dd { margin: 0; font-size: 1.2rem; font-weight: 700; white-space: nowrap }

/* The picker */
.picker { display: flex; flex-direction: column; gap: 0.6rem; width: min(24rem, 92vw); padding: 1.25rem }
.picker::backdrop { background: rgb(0 138 140 / 0.35) }
.picker h2 { font-size: 1.5rem; font-weight: 900; color: var(--teal) }
.picker h3 { margin: 0; font-size: 1.15rem; font-weight: 900; color: var(--teal) }
.picker ol { display: grid; gap: 0.4rem; margin: 0.8rem 0; padding: 0; list-style: none }
.picker li { margin: 0 }
.picker li button { justify-content: space-between; width: 100%; box-shadow: none; white-space: normal; text-align: start }
.picker > * { flex: none; margin: 0 }

/* Only the lists scroll, so "Close" stays in view. The padding leaves room for a focus ring. */
.picker .series { flex: initial; margin-inline: -0.4rem; padding-inline: 0.4rem; border-block: 2px solid var(--both); overflow-y: auto; scroll-padding-block: 0.4rem }
.picker small { font-weight: 400; color: inherit }
.picker .deep button { display: grid; grid-template-columns: repeat(3, minmax(0, 1fr)); gap: 0 0.4rem; padding-block: 0.35rem }
.picker .riverbank span { line-height: 1.15 }
.picker .riverbank small { white-space: nowrap }
.picker .deep span { grid-column: 1 / -1 }
.picker .deep data { display: block; white-space: nowrap }


/* WIDESCREEN. The family can go beside a closing card, so 30 down is enough. The card is 34 across
   and in the middle, and 53 leaves 9.5 on each side. At about 44, it starts to cover them. */
@media (height >= 561px) and (aspect-ratio >= 3 / 2) {
  :root { --rems-across: 53; --rems-down: 30 }
}


/* BIG PADS, for thumbs. */
@media (pointer: coarse), (width <= 640px) {
  .pads { width: 100%; justify-content: space-between }
  .pads button { flex: 0 1 9rem; height: 4rem }
}


/* COMPACT. Everything is where it was, but smaller and closer together. */
@media (width <= 640px), (height <= 560px) {
  main { gap: 0.5rem; padding: 0.6rem 0.7rem 0.8rem }
  button { font-size: 0.9rem }
  .ways button { padding: 0 0.4rem }

  .title { gap: 0.6rem; padding: 0.9rem 1rem; font-size: 0.85rem }
  .title h1 { font-size: 1.9rem }
  .title .choices { gap: 0.4rem }
  .title button { flex: auto; padding: 0 0.2rem }
  .legend { gap: 0.25rem }

  .top-bar h1, .gauges, .bottom-bar { font-size: 0.85rem }

  .verdict { gap: 0.5rem; padding: 0.6rem 0.6rem 0.9rem }
  .verdict h2 { font-size: 1.3rem }
  .verdict dd { font-size: 0.9rem }
  .verdict:has(.result) :is(q, .result) { font-size: 1em }
  .verdict:has(.result) button { padding: 0 0.6rem }
}


/* NARROW. The title goes to the bottom, and the gauges get a row of their own. 22.5 by 35.5 is
   360x568 / 16. That's the smallest upright phone that doesn't need the last two rules. */
@media (width <= 640px) {
  :root { --rems-across: 22.5; --rems-down: 35.5 }

  .title { width: auto; margin: auto 0 0 }

  .top-bar { grid-template-columns: 1fr auto }
  .top-bar h1 { line-height: 1.1 }
  .gauges { grid-area: 2 / 1 / 3 / 3 }

  /* These leave room beside the tools for the widest word of a thicket's name. */
  @media (width <= 359px) {
    .top-bar h1 { padding-inline: 0.4rem }
    .tools { gap: 0.35rem }
  }
}


/* LOW. A hint above the pads would cover the chick, so it goes between them if there's room.
   30 down is 480 / 16. A narrow one is a phone on its side, and 35.5 across is 568 / 16. */
@media (height <= 560px) {
  :root { --rems-down: 30 }
  @media (width <= 640px) { :root { --rems-across: 35.5 } }

  @media (width >= 480px) {
    .bottom-bar [role="status"] { position: fixed; inset: auto 5.5rem 0.8rem 13rem; line-height: 1.2 }
    .pads { width: 100%; justify-content: start }
    .pads button { flex: none; min-width: 4rem }
    .pads button:last-child { margin-left: auto }
  }
}


/* SHORT. 20 down is 320 / 16. In the two layouts after this one, that keeps the font at 16px. */
@media (height <= 480px) {
  :root { --rems-down: 20 }

  /* There's no room for the family above a closing card, so they go on its left. */
  @media (width >= 480px) {
    .verdict { justify-self: end; gap: 0.35rem; width: 20rem; line-height: 1.25 }
    .verdict:has(.result) { gap: 0.2rem }
    .verdict .result { margin-bottom: 0.2rem }
    .verdict button { padding: 0 0.7rem }
  }

  /* A tall thicket's map needs the whole height, so the bars go down its left. */
  .on-map .top-bar, .on-map .bottom-bar { width: clamp(7.5rem, 36vw, 12.5rem) }
  .on-map .top-bar { grid-template-columns: minmax(0, 1fr); gap: 0.5rem }
  .on-map .top-bar h1 { justify-self: stretch; line-height: 1.1 }
  .on-map .top-bar .slip { padding: 0.35rem 0.5rem }
  .on-map .gauges { grid-area: auto; flex-direction: column; gap: 0; line-height: 1.35 }
  .on-map .wetness { grid-template-columns: 5.2em 1fr }
  .on-map .tools { display: grid; grid-template-columns: repeat(4, 1fr); gap: 0.45rem; justify-self: stretch }
  .on-map .choices { display: grid; grid-template-columns: 1fr; gap: 0.5rem; width: 100% }
  .on-map .tools button, .on-map .choices button { width: auto; padding: 0; white-space: normal }
  @media (width <= 479px) { .on-map .tools { grid-template-columns: 1fr 1fr } }
}


/* SHALLOW. The top bar has one row, and so do the map's two buttons. */
@media (height < 320px) and (width >= 480px) {
  main { padding-block: 0.4rem 0.6rem }

  .top-bar { grid-template-columns: 1fr auto auto }
  .top-bar h1 { line-height: 1.1 }
  .top-bar .slip, .on-map .top-bar .slip { padding: 0.2rem 0.5rem }
  .gauges { grid-area: auto; flex-direction: column; gap: 0; line-height: 1.35 }
  .wetness { grid-template-columns: 5.2em 4rem }

  .on-map .choices { grid-template-columns: 1fr 1fr; line-height: 1.1 }

  .picker { gap: 0.4rem; padding-block: 0.5rem }
}


/* SHALLOWEST. A closing card's buttons go beside its words, where they may hide the family. */
@media (height < 290px) and (width >= 480px) {
  .verdict { grid-template-columns: 1fr auto; width: min(30rem, 100%) }
  .verdict > * { grid-column: 1 }
  .verdict .choices { grid-area: 1 / 2 / span 4; flex-direction: column; margin-left: 0.5rem }
}
