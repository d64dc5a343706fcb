.copybook { display: grid; grid-template-columns: repeat(auto-fill, minmax(min(12rem, 40%), 1fr)); gap: 0.8rem; margin: 0; padding: 0; list-style: none }
h3 { margin: 1.25rem 0 0.6rem; color: var(--gold); font-size: 1.2rem; font-style: italic; font-weight: normal }
li { margin: 0 }
a { display: grid; gap: 0.2rem; overflow-wrap: anywhere; color: var(--faint); text-decoration: none }
a:hover, a[aria-current] { color: var(--gold) }
a:hover svg, a[aria-current] svg { outline: 2px solid var(--gold); outline-offset: 2px }
svg { width: 100%; border-radius: 2px; background: var(--cream) }
svg > path { fill: var(--ink); stroke: var(--ink); stroke-width: 2 }

/* An outline would close the gap under an accent. */
.own .name, .designs .name { stroke: none }
