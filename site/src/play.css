/* A question has to be seen whole, so its layout goes by the window's pixels and not by the font
   size. Every limit at which that layout changes is in this file, even for its parts. */

/* The screen needs 20 by 25rem, and larger text shrinks until that fits. The help can scroll, so it
   keeps its size. */
:global(:root) { --rem-that-fits: min(100vw / 20, 100svh / 25) }
:global(:root:has(.play):not(:has(dialog[open]))) { font-size: min(1rem, max(16px, var(--rem-that-fits))) }

/* The knot has to fit in the window together with what's below it, which takes about 16rem. */
.play {
  --on-end: 0;
  display: grid;
  grid-template: auto minmax(clamp(8rem, 100dvh - 16rem, 15rem), 1fr) auto auto auto / minmax(0, 1fr);
  gap: 0.6rem;
}

header { display: grid; grid-template-columns: 1fr auto 1fr; align-items: center; gap: 1rem }
header p { margin: 0; color: var(--muted-foreground); font-size: 0.9rem; white-space: nowrap }
.round { text-align: end }
header.climb { display: flex; justify-content: center; gap: min(1rem, 3vw) }
header .lives { color: var(--foreground); font-weight: 600 }

.pips { display: flex; gap: min(0.4rem, 1vw) }
.pips i { width: min(0.65rem, 2vw); aspect-ratio: 1; border: 1px solid var(--input); rotate: 45deg }
.pips i:nth-child(even):not(:last-child) { margin-inline-end: min(0.4rem, 1vw) }
.pips .current { border: 2px solid var(--foreground) }
.pips .right { border: none; background: var(--success) }
.pips .wrong { border: none; border-radius: 50%; background: var(--destructive); scale: 0.7 }

/* The words keep one height from phase to phase, so that the knot above them stays still. */
.prompt { display: flex; align-items: center; justify-content: center; gap: 1.25rem; min-height: 5.5rem }
.close-ups { display: flex; gap: 0.4rem }
hgroup { text-align: center; text-wrap: balance }
.close-ups + hgroup { flex: 0 1 31rem; text-align: start }
h2 { font-size: clamp(1.2rem, 4vw, 1.85rem); font-weight: 500; line-height: 1.2 }

.controls, .choices { display: flex; justify-content: center; gap: 0.5rem; outline: none }
.controls > * { scroll-margin-bottom: 0.5rem }
.controls button { min-width: min(9rem, 40vw); height: 3.25rem; font-size: 1.1rem }
.choices button { border: 1px solid var(--gold); background: var(--paper) }
.choices button:hover { background: color-mix(in oklab, var(--gold) 30%, var(--paper)) }
.controls .numbers button { min-width: min(4rem, 16vw); padding-inline: 0; font-size: 1.6rem }

/* This limit is in rem because it's about how much text fits on a line, and not where things go. */
@media (max-width: 40rem) {
  .prompt { gap: 0.75rem; min-height: 6.5rem }
  hgroup p { font-size: 0.875rem; line-height: 1.3 }
}

/* In a narrow window the knot stands on end, and its close-ups turn with it. */
@media (orientation: portrait) and (max-width: 640px) {
  .play { --on-end: 1 }
  .close-ups :global(svg) { width: 2.75rem; rotate: 90deg }
}

/* In a short, wide window the words go beside the knot, and the screen needs 35.5 by 20rem. */
@media (min-aspect-ratio: 3 / 2) and (max-height: 640px) {
  :global(:root) { --rem-that-fits: min(100vw / 35.5, 100svh / 20) }
  .play { grid-template: auto 1fr auto auto / minmax(0, 1fr) 21rem; column-gap: 1.25rem }
  .play > :global(.easel) { grid-row: 1 / -1 }
  .prompt { grid-area: 2 / 2; flex-direction: column; gap: 0.25rem }
  .close-ups + hgroup { flex: none; text-align: center }
  h2 { font-size: 1.3rem }
  hgroup p { font-size: 0.9rem; line-height: 1.3 }
  header { gap: 0.5rem }
  .pips { gap: 0.2rem }
}

/* Chips show their words above 48rem, and then have to fit five in a row below the knot, or two in a
   row beside it. The second query must match the short, wide window just above. */
@media (48rem < width < 64rem), (width > 48rem) and (min-aspect-ratio: 3 / 2) and (max-height: 640px) {
  .play :global(.tally button) { gap: 0.2rem; padding: 0 0.4rem; font-size: 0.8rem }
}
