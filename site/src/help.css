.help { width: min(46rem, 100vw - 1.5rem); max-width: none }
h2 { font-size: 1.6rem; font-weight: 500; outline: none }
.examples { display: grid; grid-template-columns: repeat(3, 1fr); gap: 0.6rem; max-width: 32rem; margin-inline: auto }
figure { margin: 0; text-align: center }
figure svg { width: 100%; border-radius: 0.3rem; background: var(--ink) }
figcaption b { display: block }
