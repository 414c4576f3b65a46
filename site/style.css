@import "stet/look";

@palette { color: #a8341f; gray: warm }

:root {
  --background: light-dark(#f5ecd9, #14110f);
  --paper: light-dark(#fdf8ec, #231e1a);
  --ink: #1c1a2b;
  --linen: #efe4cc;
  --gold: #c79a3e;
  --highlight: #27d3ff;
  --font-sans: "Iowan Old Style", "Palatino Linotype", Palatino, Georgia, "Liberation Serif", serif;
  --font-heading: var(--font-sans);
  --font-size: 1.0625rem;
}

.page { font-variant-numeric: lining-nums; display: flex; flex-direction: column; min-height: 100dvh }

main {
  flex: 1;
  display: grid;
  grid-template-columns: minmax(0, 1fr);
  width: min(100%, 76rem);
  margin-inline: auto;
  padding: 0.5rem 1rem 1.25rem;
}

.actions { display: flex; flex-wrap: wrap; justify-content: center; gap: 0.5rem }
.actions button { min-height: 2.75rem; padding-inline: 1rem; font-size: 1.05rem }
.actions button:not(.primary) { border: 1px solid var(--gold); background: var(--paper) }

dialog { background: var(--paper) }

.segmented { background: color-mix(in oklab, var(--gold) 14%, var(--background)) }

@keyframes appear { from { opacity: 0 } }

/* An easel fits a picture into whatever room is left. --on-end is 0 or 1, and 1 gives the picture a
   quarter turn, so that its width goes by the easel's height. */
.easel { position: relative; container-type: size }

.easel > svg {
  position: absolute;
  inset: 50% auto auto 50%;
  translate: -50% -50%;
  rotate: calc(var(--on-end) * 90deg);
  width: calc((1 - var(--on-end)) * 100cqw + var(--on-end) * 100cqh);
  max-width: none;
  height: calc((1 - var(--on-end)) * 100cqh + var(--on-end) * 100cqw);
}

:root { --on-end: 0 }

/* A phone stands the picture on end. handles.stet and welcome.css must have this same limit, to turn
   the arrow keys and the title with it. The question screen has its own, in play.css. */
@media (orientation: portrait) and (max-width: 40rem) {
  :root { --on-end: 1 }
}
