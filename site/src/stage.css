.stage { display: grid; grid-template-rows: minmax(0, auto) auto; align-content: start; min-height: 0 }

footer { display: flex; flex-wrap: wrap; align-items: center; gap: 0 1.25rem; min-height: 2.4rem; padding: 0 2.4% }
footer > :global([role="status"]) { margin-right: auto }
.afterward { display: flex; flex-wrap: wrap; gap: 0.4rem }

@media (max-width: 56rem) and (orientation: portrait) {
  .stage { position: sticky; top: 0; z-index: 2; max-height: 58dvh; background: var(--leather) }
  footer { gap: 0 0.5rem; min-height: 3.2rem; padding: 0 0.75rem 0.25rem }
  footer:not(:has(.afterward)) > :global([role="status"]) { width: 100% }
}

/* Once the goals are all met, they give up their room to the buttons. */
@media (max-width: 70rem) {
  footer:has(.afterward) > :global(.goals) { display: none }
}
