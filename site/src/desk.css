.desk { display: grid; grid-template-columns: minmax(0, 1fr) 22.5rem; gap: 0.5rem; padding: 0 1.25rem 0.75rem 0.5rem }
.stage { min-height: 0 }
aside { display: flex; flex-direction: column; gap: 0.8rem; min-height: 0; overflow-y: auto; padding: 2px }
