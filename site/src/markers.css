.felt { fill: #571c22 }
.stitches { fill: #6d252b; stroke: var(--gold); stroke-opacity: 0.45 }
.bead { fill: var(--gold); fill-opacity: 0.7 }

.breaks { stroke: var(--gold); stroke-width: 3; stroke-linecap: round; animation: appear 0.8s }

.halo { fill: var(--highlight); fill-opacity: 0.16; stroke: var(--highlight); stroke-width: 3 }
.head { fill: var(--ink); stroke: white; stroke-width: 1.5 }
.glint { fill: var(--highlight) }

.ring, .ring-shadow { fill: none; stroke: var(--highlight); stroke-width: 3 }
.ring-shadow { stroke: var(--ink); stroke-opacity: 0.75; stroke-width: 6 }
.backing { fill: var(--ink) }

figure { margin: 0; text-align: center }
figure svg { display: block; width: 4rem }
figcaption { margin: 0; font-size: 0.8rem }
