footer { display: flex; flex-wrap: wrap; align-items: center; gap: 0 1.25rem; min-height: 2.4rem; padding: 0 2.4% }
footer > :global([role="status"]) { margin-right: auto }
.afterward { display: flex; flex-wrap: wrap; gap: 0.4rem }
