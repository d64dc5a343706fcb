.help { display: grid; gap: 0.8rem }
p, ul, ol { margin: 0 }
h3 { margin: 0.5rem 0 0; color: var(--gold); font-size: 1.2rem; font-style: italic; font-weight: normal }
p { font-size: 1.1rem }
ul, ol { display: grid; gap: 0.4rem; padding-left: 1.2rem }
strong { color: var(--gold) }
