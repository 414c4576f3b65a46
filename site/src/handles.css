circle { fill: transparent; stroke-width: 3; outline: none; cursor: pointer; touch-action: manipulation }
circle:focus-visible { fill: rgb(255 255 255 / 0.15); stroke: var(--highlight) }

@media (hover: hover) {
  circle:hover { fill: rgb(255 255 255 / 0.15); stroke: var(--highlight) }
}
