.tally { display: flex; flex-wrap: wrap; justify-content: center; gap: 0.3rem }

button {
  gap: 0.35rem;
  min-height: 2rem;
  padding: 0 0.55rem;
  border-radius: 1rem;
  background: var(--paper);
  animation: appear 0.3s;
}

button[aria-pressed="true"] { box-shadow: 0 0 0 2px var(--foreground) }
svg { width: 0.9rem; height: 0.9rem; fill: currentColor }
b { font-variant-numeric: lining-nums tabular-nums }
small { font-size: inherit }

/* Chips with their words have to fit five in a row below the knot, and two in a row beside it. */
@media (48rem < width < 64rem), (width > 48rem) and (min-aspect-ratio: 3 / 2) and (max-height: 640px) {
  button { gap: 0.2rem; padding: 0 0.4rem; font-size: 0.8rem }
}
