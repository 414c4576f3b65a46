header { display: flex; align-items: center; justify-content: space-between; padding: 0.3rem 1rem }
nav { display: flex; align-items: center; gap: 1.25rem }
header a, nav > * { padding-block: 0.4rem; color: inherit; font: inherit; text-decoration: none }
nav > :hover, nav > [aria-current] { text-decoration: underline 2px var(--gold); text-underline-offset: 0.35em }
.home { display: flex; align-items: center; gap: 0.5rem }
.home img { width: 1.75rem; height: 1.75rem }
.weaving { place-self: center; font-size: 1.3rem; font-style: italic }
