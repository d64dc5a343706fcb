.help { display: grid; gap: 0.8rem }
p, ul { margin: 0 }
p { font-size: 1.1rem }
ul { display: grid; gap: 0.4rem; padding-left: 1.2rem }
strong { color: var(--gold) }
