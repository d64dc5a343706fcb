.draft, .ghost { fill: var(--tint) }
.tail { fill: var(--ink) }
.spoiled { opacity: 0.3 }
.ghost { opacity: 0.35 }
.lit path { stroke: var(--tint); stroke-width: 9; stroke-opacity: 0.2; stroke-linejoin: round }
.join { fill: var(--cream); stroke: var(--ink); stroke-width: 1.3 }
.tip { fill: var(--ink); stroke: var(--cream); stroke-width: 1; paint-order: stroke }

.fault circle { fill: #e0352b30; stroke: #e0352b; stroke-width: 3 }
.fault path { stroke: #e0352b; stroke-width: 4; stroke-linecap: round }
.fault rect { fill: var(--wax) }
.fault text { fill: #fff; font-size: 23px; font-style: italic; text-anchor: middle }
