.stage { display: grid; grid-template-rows: minmax(var(--least-paper), auto) max-content; align-content: start; min-height: 0 }

footer { display: flex; flex-wrap: wrap; align-items: center; gap: 0 1.25rem; min-height: 2.4rem; padding: 0 2.4% }
footer > :global([role="status"]) { margin-right: auto }
.afterward { display: flex; flex-wrap: wrap; gap: 0.4rem }

/* The paper gives way to the footer, and once it's as small as it may be, they scroll. */
@media (max-height: 35rem) {
  .stage { overflow-y: auto }
}

@media (max-width: 56rem) and (orientation: portrait), (max-width: 35rem), (max-height: 18rem) {
  .stage { position: sticky; top: 0; z-index: 2; flex: none; max-height: min(58dvh, 100dvh - 15rem); background: var(--leather) }
  footer { gap: 0 0.5rem; min-height: 3.2rem; padding: 0 0.75rem 0.25rem }
  footer:not(:has(.afterward)) > :global([role="status"]) { width: 100% }
}

@media (max-width: 35rem) and (max-height: 30rem), (max-height: 18rem) {
  .stage { position: static; max-height: none }

  /* A finger can't scroll by the free page's paper, so that never fills the window. */
  .stage > :global(.paper) { max-height: max(var(--least-paper), 100dvh - 3rem) }
}

/* Once the goals are all met, they give up their room to the buttons. */
@media (max-width: 70rem) {
  footer:has(.afterward) > :global(.goals) { display: none }
}
