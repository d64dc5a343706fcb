.stroke-card { display: flex; flex: 1; align-items: center; gap: 2px; min-width: 0 }
.face { display: flex; flex: 1; align-items: center; gap: 0.6rem; min-width: 0; line-height: 1.1 }
.face strong { margin-right: 0.3em; color: var(--tint); font-size: 1.05rem }
.face small { display: block; color: #5e5546; font-size: 0.8rem }
.face .growth { display: inline-block }

.sketch { flex: none; width: min(4rem, 36%); height: 3.1rem; fill: var(--tint) }
.sketch circle { fill: var(--cream); stroke: var(--tint); stroke-width: 1.5; vector-effect: non-scaling-stroke }

button { flex: none; width: 2.1rem; min-width: 0; border: 0; background: none; box-shadow: none; color: #4b4335 }
button:hover { background: #0000001a }
button:focus-visible { outline: 2px solid var(--ink) }
button[aria-pressed="true"] { background: var(--tint); color: var(--cream) }
button.add { border-radius: 2rem; background: var(--gold); color: var(--ink) }
button.add:hover { background: #f0c868 }
