hgroup { display: flex; flex-wrap: wrap; align-items: baseline; gap: 0 0.75rem; padding: 0 2.4% }
hgroup h2 { margin: 0; font-size: 1.15rem; overflow-wrap: anywhere }
hgroup p { margin: 0; color: var(--faint); font-size: 1rem }

.notice { display: flex; justify-content: space-between; align-items: center; gap: 0.5rem; color: #ffab9e; font-size: 0.9rem; line-height: 1.2 }
