/* There's always room for two lines, or the page would change size under the pointer. */
.note { display: grid; flex: 1 1 16rem; align-items: center; min-height: 2.7rem; line-height: 1.2 }
.actions { display: flex; flex-wrap: wrap; gap: 0.4rem }

@media (max-width: 56rem) {
  .note { min-height: 2.4rem }
}

/* A phone on its side needs the buttons in one row. */
@media (max-height: 30rem) and (orientation: landscape) {
  .actions button { padding-inline: 0.4rem; font-size: 0.85rem }
  .actions button :global(svg) { display: none }
}
