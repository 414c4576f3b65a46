.loom { display: grid; grid-template: auto minmax(20rem, 1fr) auto auto / minmax(0, 1fr); gap: 0.75rem }
hgroup { text-align: center }
h2 { font-size: 1.85rem; font-weight: 500 }
.switches { display: flex; justify-content: center; gap: 1.5rem }
select { width: auto; min-height: 2.75rem; background-color: var(--paper); font-size: 1.05rem }

@media (max-width: 40rem) {
  hgroup p { min-height: 2lh; font-size: 0.9rem; line-height: 1.25 }
  .actions :global(button), select { padding-inline-start: 0.6rem; font-size: 0.9rem }
  .actions :global(button) { padding-inline-end: 0.6rem }
}

@media (min-aspect-ratio: 3 / 2) and (max-height: 40rem) {
  .loom { grid-template: 1fr auto auto / minmax(0, 1fr) 21rem }
  .easel { grid-row: 1 / -1 }
}
