:global(.pad) { cursor: crosshair; touch-action: none; user-select: none }

.grip { fill: transparent; stroke: #8a6d3b; stroke-opacity: 0.25; stroke-width: 1.5; stroke-dasharray: 5 6; cursor: grab }
.grip:hover { stroke-opacity: 0.7 }
:global(.pad.held), :global(.pad.held) .grip { cursor: grabbing }

/* The crosshair, and what the keys do, show only for the keyboard. */
.grip, .crosshair { outline: none }
.grip:focus-visible { stroke: #1f62b8; stroke-opacity: 1; stroke-width: 3; stroke-dasharray: none }
.crosshair { fill: none; stroke: #1f62b8; stroke-width: 3 }
.keys { fill: #1f62b8; stroke: var(--cream); stroke-width: 6; paint-order: stroke; font-size: 24px; font-style: italic; text-anchor: middle }
.crosshair, .keys { opacity: 0; pointer-events: none }
.crosshair:focus-visible, :focus-visible + .keys { opacity: 1 }
