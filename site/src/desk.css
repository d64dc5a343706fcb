.desk { display: grid; grid-template-columns: minmax(0, 1fr) 22.5rem; gap: 0.5rem; padding: 0 1.25rem 0.75rem 0.5rem }
.stage { display: grid; grid-template-rows: minmax(0, 1fr) auto; min-height: 0 }
.stage > footer { display: flex; flex-wrap: wrap; justify-content: space-between; align-items: center; gap: 0 1rem; padding: 0 2.4% }
aside { display: flex; flex-direction: column; gap: 0.8rem; min-height: 0; overflow-y: auto; padding: 2px }
.afterward { display: flex; flex-wrap: wrap; gap: 0.4rem }
.afterward > * { flex: 1 }
