/* There's always room for two lines, or the page would change size under the pointer. */
.note { display: grid; flex: 1 1 16rem; align-items: center; min-height: 2.7rem; line-height: 1.2 }
.actions { display: flex; flex-wrap: wrap; gap: 0.4rem }

.nibs { display: flex; align-items: center; gap: 0.75rem }
.nibs h2 { margin: 0; color: var(--gold); font-size: 0.75rem; letter-spacing: 0.14em; text-transform: uppercase }
.nibs .segmented { flex: 1; gap: 4px; padding: 0; background: none }
.nibs button { flex: auto; gap: 0.35rem; min-height: 2.25rem; padding-inline: 0.3rem; color: var(--cream) }
.nibs button[aria-pressed="true"] { background: var(--cream); color: var(--ink) }
.sample { width: 0.9rem; border-radius: 3px; background: currentColor }
