.tools { display: grid; grid-template-columns: auto auto 1fr 1fr; gap: 0.4rem }
.advice { margin: 0; color: var(--gold); font-style: italic }
.advice:empty { position: absolute }
