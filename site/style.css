@import "stet/look";

@palette { color: #a8341f; gray: warm }

:root {
  --background: light-dark(#f5ecd9, #14110f);
  --paper: light-dark(#fdf8ec, #231e1a);
  --ink: #1c1a2b;
  --linen: #efe4cc;
  --gold: #c79a3e;
  --highlight: #27d3ff;
  --font-sans: "Iowan Old Style", "Palatino Linotype", Palatino, Georgia, "Liberation Serif", serif;
  --font-heading: var(--font-sans);
  --font-size: 1.0625rem;
}

.page { font-variant-numeric: lining-nums; display: flex; flex-direction: column; min-height: 100dvh }

main {
  flex: 1;
  display: grid;
  grid-template-columns: minmax(0, 1fr);
  width: min(100%, 76rem);
  margin-inline: auto;
  padding: 0.5rem 1rem 1.25rem;
}

.actions { display: flex; flex-wrap: wrap; justify-content: center; gap: 0.5rem }
.actions button { min-height: 2.75rem; padding-inline: 1rem; font-size: 1.05rem }
.actions button:not(.primary) { border: 1px solid var(--gold); background: var(--paper) }

dialog { background: var(--paper) }

.segmented { background: color-mix(in oklab, var(--gold) 14%, var(--background)) }

@keyframes appear { from { opacity: 0 } }

/* An easel fits a picture into whatever room is left, and stands it on end on a phone. */
.easel { position: relative; container-type: size }

.easel > svg {
  position: absolute;
  inset: 50% auto auto 50%;
  translate: -50% -50%;
  width: 100cqw;
  max-width: none;
  height: 100cqh;
}

/* handles.stet asks the same question, to turn the arrow keys with the knot. */
@media (orientation: portrait) and (max-width: 40rem) {
  :not(.play) > .easel > svg { width: 100cqh; height: 100cqw; rotate: 90deg }
}

/* A question has to be seen whole, so its layout goes by the window and not by the font size. It
   needs 20 by 25rem, or 35.5 by 20rem with the words beside the knot, and larger text shrinks until
   that fits. The help can scroll, so it keeps its size. */
:root:has(.play):not(:has(dialog[open])) { font-size: min(1rem, max(16px, var(--rem-that-fits))) }

:root { --rem-that-fits: min(100vw / 20, 100svh / 25) }

@media (min-aspect-ratio: 3 / 2) and (max-height: 640px) {
  :root { --rem-that-fits: min(100vw / 35.5, 100svh / 20) }
}

@media (orientation: portrait) and (max-width: 640px) {
  .play > .easel > svg { width: 100cqh; height: 100cqw; rotate: 90deg }
}
