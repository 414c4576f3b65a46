.ground .rule { stroke: var(--gold) }
.ground .ink { fill: var(--ink); stroke: var(--ink) }

.ribbons { color: var(--linen); fill: none }
.hem { stroke: color-mix(in oklab, currentColor 74%, #2a1608); stroke-width: 25 }
.face { stroke: currentColor; stroke-width: 16 }
.outline { stroke: var(--ink); stroke-width: 31 }
.shadow { stroke: var(--ink); stroke-opacity: 0.1 }
.drop { fill: color-mix(in oklab, currentColor 45%, white); stroke: currentColor; stroke-width: 4 }
