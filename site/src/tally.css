/* play.css tightens the chips where the question screen has less room for them. */
.tally { display: flex; flex-wrap: wrap; justify-content: center; gap: 0.3rem }

button {
  gap: 0.35rem;
  min-height: 2rem;
  padding: 0 0.55rem;
  border-radius: 1rem;
  background: var(--paper);
  animation: appear 0.3s;
}

button[aria-pressed="true"] { box-shadow: 0 0 0 2px var(--foreground) }
svg { width: 0.9rem; height: 0.9rem; fill: currentColor }
b { font-variant-numeric: lining-nums tabular-nums }
small { font-size: inherit }
