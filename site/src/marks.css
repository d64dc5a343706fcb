.spot { fill: var(--ink); transition: fill 0.3s }
.spot.circled { fill: #c98f12 }
.spot.smudged { fill: var(--wax) }

.halo { fill: #f0c04c; opacity: 0; scale: 0.4; transition: opacity 0.3s, scale 0.3s }
.circled .halo { opacity: 0.35; scale: 1 }
.smudged .halo { fill: var(--wax); opacity: 0.25; scale: 1 }

.target {
  fill: var(--wax);
  fill-opacity: 0.1;
  stroke: var(--wax);
  stroke-width: 2.5;
  stroke-dasharray: 6 5;
  transition: fill-opacity 0.3s;
}
.reached .target { fill-opacity: 0.3; stroke-dasharray: none }
.rosette { fill: none; stroke: var(--wax); stroke-width: 1.3; opacity: 0.7 }

.pressed { animation: press 0.45s 0.15s cubic-bezier(0.3, 1.4, 0.6, 1) both }
.pressed path { fill: var(--wax); filter: drop-shadow(1px 2px 1.5px #0007) }
.pressed .well { fill: #9a1d16; stroke: #d5584a; stroke-width: 1.5 }
.pressed .rosette { stroke: #f08f7f; opacity: 1 }

@keyframes press { from { scale: 2; opacity: 0 } }
@media (prefers-reduced-motion: reduce) { .pressed { animation: none } }
