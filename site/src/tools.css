.tools { display: grid; grid-template-columns: auto auto 1fr 1fr; gap: 0.4rem }
button:not(.icon) { padding-inline: 0.3rem }
.clear:last-child { grid-column: span 2 }

/* The row is kept while its button has gone, so that nothing else can take that place. */
.has-signature { grid-template-rows: 1fr 1fr }
.signature { grid-area: 1 / 1 / auto / -1 }
.has-signature > :not(.signature) { grid-row: 2 }

.advice { margin: 0; color: var(--gold); font-style: italic; line-height: 1.2 }
.advice:empty { position: absolute }
