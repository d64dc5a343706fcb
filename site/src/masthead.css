header { display: flex; align-items: center; gap: 0.25rem; padding: 0.5rem 1.25rem 0.25rem 1.75rem }
h1 { flex: 1; min-width: 0; margin: 0 }
h1 svg { display: block; width: min(100%, 19rem); fill: var(--gold) }
.tally { color: var(--gold) }

.heading { display: flex; justify-content: space-between; align-items: center; margin-bottom: 0.75rem }
h2 { margin: 0; color: var(--gold); font-size: 1.5rem; font-style: italic; font-weight: normal }
