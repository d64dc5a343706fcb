.goals { display: flex; flex-wrap: wrap; gap: 0 1rem; margin: 0; padding: 0; list-style: none; color: var(--faint) }
.goals li { display: flex; align-items: center; gap: 0.3rem; margin: 0; white-space: nowrap }
.goals .met { color: var(--gold) }

p { margin: 0; font-size: 1.1rem; font-style: italic }
.wrong { color: #ffab9e }
