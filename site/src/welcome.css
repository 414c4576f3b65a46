.welcome { display: grid; grid-template-rows: minmax(18rem, 1fr) auto; gap: 1.25rem }

/* The title is sized by the easel, as the border is, so that it always fits in the window. */
hgroup {
  --tile: min(100cqw / 16.65, 100cqh / 8.65);
  position: absolute;
  inset: 50% auto auto 50%;
  translate: -50% -50%;
  width: calc(var(--tile) * 11);
  text-align: center;
}

h1 { font-size: calc(var(--tile) * 1.05); font-weight: 500; line-height: 1.1 }
hgroup p { margin-top: 0.5em; font-size: max(0.75rem, var(--tile) * 0.32); font-style: italic }

.start { display: grid; justify-items: center; gap: 0.8rem; text-align: center }
.start > p { margin: 0 }
.segmented button { flex-direction: column; gap: 0; height: auto; padding: 0.3rem 1.1rem; font-size: 1rem }

.history, .lately { display: flex; flex-wrap: wrap; justify-content: center; gap: 0 1.5rem; margin: 0; font-size: 0.9rem }
.history { row-gap: 0.5rem; outline: none }
.history button { color: var(--muted-foreground); font-size: inherit }

@media (orientation: portrait) and (max-width: 40rem) {
  .welcome { grid-template-rows: minmax(25.5rem, 1fr) auto; gap: 0.75rem }
  .actions, .climbing { order: -1 }
  .start > p { font-size: 0.9rem }
  hgroup { --tile: min(100cqw / 8.65, 100cqh / 16.65); width: calc(var(--tile) * 3.1) }
  h1 { font-size: calc(var(--tile) * 0.76) }
}

@media (min-aspect-ratio: 3 / 2) and (max-height: 32rem) {
  .welcome { grid-template: 1fr / minmax(0, 1fr) 20rem }
  .start { align-content: center; gap: 0.4rem }
  .start > p { font-size: 0.9rem }
}
