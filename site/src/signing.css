.pencil { fill: #8a6d3b; opacity: 0.22 }
.inked { fill: var(--ink) }

.hand { transition: translate 0.7s ease-in, opacity 0.7s ease-in }
.hand.lifted { translate: 90px -110px; opacity: 0 }
.shade { opacity: 0.12 }
.holder { fill: #5a2418; stroke: #2e110a }
.nib { fill: var(--gold); stroke: #7a5a14 }
.slit { stroke: var(--ink); stroke-width: 1.4 }
