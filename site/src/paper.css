.paper { display: block; width: 100%; height: 100%; min-height: 0 }
.shadow { fill: #000; opacity: 0.3 }
.leaf { fill: url(#age) }
.ruling { stroke: #8a6d3b; opacity: 0.09 }
.name { fill: var(--ink) }
