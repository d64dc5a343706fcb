.room { display: grid; grid-template-rows: auto minmax(0, 1fr); height: 100dvh; background: none }

.desk {
  display: grid;
  grid-template: auto minmax(0, 1fr) / minmax(0, 1fr) 22.5rem;
  gap: 0 0.5rem;
  padding: 0 1.25rem 0.75rem 0.5rem;
}

hgroup { display: flex; flex-wrap: wrap; align-items: baseline; gap: 0 0.75rem; padding: 0 2.4% }
hgroup h2 { margin: 0; font-size: 1.15rem }
hgroup p { margin: 0; color: var(--faint); font-size: 1rem }

.stage { display: grid; grid-template-rows: minmax(0, auto) auto; align-content: start; min-height: 0 }
.stage > footer {
  display: flex;
  flex-wrap: wrap;
  justify-content: space-between;
  align-items: center;
  gap: 0 1rem;
  padding: 0 2.4%;
}

aside { grid-area: 1 / 2 / 3; display: flex; flex-direction: column; gap: 0.7rem; overflow-y: auto; padding: 6px 3px 3px }

.afterward { display: grid; grid-template-columns: 1fr 1fr; gap: 0.4rem }
.afterward > :global(.primary) { grid-column: 1 / -1; width: 100% }
