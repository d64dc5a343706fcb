.copybook { display: grid; grid-template-columns: repeat(auto-fill, minmax(min(12rem, 40%), 1fr)); gap: 0.8rem; margin: 0; padding: 0; list-style: none }
li { margin: 0 }
a { display: grid; gap: 0.2rem; color: var(--faint); text-decoration: none }
a:hover, a[aria-current] { color: var(--gold) }
a:hover svg, a[aria-current] svg { outline: 2px solid var(--gold); outline-offset: 2px }
svg { width: 100%; border-radius: 2px; background: var(--cream) }
svg > path { fill: var(--ink); stroke: var(--ink); stroke-width: 2 }
