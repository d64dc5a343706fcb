:global(.pad) { cursor: crosshair; touch-action: none; user-select: none }

.grip { fill: transparent; stroke: #8a6d3b; stroke-opacity: 0.25; stroke-width: 1.5; stroke-dasharray: 5 6; cursor: grab }
.grip:hover { stroke-opacity: 0.7 }
:global(.pad.held), :global(.pad.held) .grip { cursor: grabbing }
