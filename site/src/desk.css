.desk { display: grid; grid-template-columns: minmax(0, 1fr) 22.5rem; gap: 0.5rem; padding: 0 1.25rem 0.75rem 0.5rem }
.stage { display: grid; grid-template-rows: auto minmax(0, 1fr) auto; min-height: 0 }
hgroup { display: flex; flex-wrap: wrap; align-items: baseline; gap: 0 0.75rem; padding: 0 2.4% }
hgroup h2 { margin: 0; font-size: 1.15rem }
hgroup p { margin: 0; color: var(--faint); font-size: 1rem }
.stage > footer { display: flex; flex-wrap: wrap; justify-content: space-between; align-items: center; gap: 0 1rem; padding: 0 2.4% }
aside { display: flex; flex-direction: column; gap: 0.8rem; min-height: 0; overflow-y: auto; padding: 2px }
.afterward { display: flex; flex-wrap: wrap; gap: 0.4rem }
.afterward > * { flex: 1 }
