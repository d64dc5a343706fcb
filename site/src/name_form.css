form { display: grid; gap: 0.9rem; max-width: none }
form > button { justify-self: stretch }
.specimen { width: 100%; aspect-ratio: 620 / 230; border-radius: 2px; background: var(--cream); fill: var(--ink) }
.sample { opacity: 0.2 }
[role="alert"] { margin: 0; color: #ffab9e }
.sizes { display: flex; flex-wrap: wrap; justify-content: space-between; align-items: center; gap: 0.5rem }
.segmented { gap: 3px; background: none }
.segmented button { min-width: 2.5rem }
.segmented [aria-pressed="true"] { background: var(--gold); color: var(--ink) }
