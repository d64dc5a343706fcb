.room { display: grid; grid-template-rows: auto minmax(0, 1fr); height: 100dvh; background: none }

.desk {
  display: grid;
  grid-template: auto minmax(0, 1fr) / minmax(0, 1fr) 22.5rem;
  gap: 0 0.5rem;
  padding: 0 1.25rem 0.75rem 0.5rem;
}

hgroup { display: flex; flex-wrap: wrap; align-items: baseline; gap: 0 0.75rem; padding: 0 2.4% }
hgroup h2 { margin: 0; font-size: 1.15rem }
hgroup p { margin: 0; color: var(--faint); font-size: 1rem }

aside { grid-area: 1 / 2 / 3; display: flex; flex-direction: column; gap: 0.7rem; overflow-y: auto; padding: 6px 3px 3px }
