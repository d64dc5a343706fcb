h2 { margin: 0 0 0.3rem; color: var(--gold); font-size: 0.75rem; letter-spacing: 0.14em; text-transform: uppercase }

.slots { position: relative }
.slots :global(ul) { display: grid; grid-template-columns: minmax(0, 1fr); align-content: start; gap: 4px; min-height: 2.6rem; margin: 0; padding: 0 }
.slots :global(li) {
  display: flex;
  align-items: center;
  gap: 0;
  margin: 0;
  padding: 2px 6px 2px 0;
  border: 0;
  border-radius: var(--radius);
  background: var(--cream);
  color: #4b4335;
}
.slots :global(li > button) { color: #857a66 }
.slots :global(li:hover) { background: #fffaee }
.slots :global(li:has(.at-fault)) { background: #fbe0d6; box-shadow: inset 4px 0 var(--wax) }
.tray :global(.face) { cursor: pointer }

.vacant {
  position: absolute;
  inset: 0;
  display: grid;
  place-items: center;
  margin: 0;
  border: 1px dashed #ffffff40;
  border-radius: var(--radius);
  color: var(--faint);
  font-size: 0.9rem;
  font-style: italic;
  pointer-events: none;
}
.slots:has(li) .vacant { display: none }
