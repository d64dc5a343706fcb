.tools { display: grid; grid-template-columns: auto auto 1fr 1fr; gap: 0.4rem }
.clear:last-child { grid-column: span 2 }
.whole-row { grid-column: 1 / -1 }
.advice { margin: 0; color: var(--gold); font-style: italic }
.advice:empty { position: absolute }
