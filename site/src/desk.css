/* The room is only as wide as the page and the cards need, when the page is as tall as it can be. */
.room {
  display: grid;
  grid-template: auto minmax(0, 1fr) / minmax(0, 1fr);
  height: 100dvh;
  max-width: max(64rem, (100dvh - 8.6rem) * 1.465 + 24.75rem);
  margin: auto;
}

.desk {
  display: grid;
  grid-template: auto minmax(0, 1fr) / minmax(0, 1fr) min(22.5rem, 55%);
  gap: 0 0.5rem;
  padding: 0 1.25rem 0.75rem 0.5rem;
}

hgroup { display: flex; flex-wrap: wrap; align-items: baseline; gap: 0 0.75rem; padding: 0 2.4% }
hgroup h2 { margin: 0; font-size: 1.15rem; overflow-wrap: anywhere }
hgroup p { margin: 0; color: var(--faint); font-size: 1rem }

aside { grid-area: 1 / 2 / 3; display: flex; flex-direction: column; gap: 0.7rem; overflow-y: auto; padding: 6px 3px 3px }

/* On a narrow screen the cards scroll under the page, which stays in view. */
@media (max-width: 56rem) and (orientation: portrait) {
  .room, .desk { display: block; height: auto; padding: 0 }
  hgroup { padding: 0 0.75rem }
  hgroup p { font-size: 0.9rem; line-height: 1.25 }
  aside { overflow: visible; padding: 0.25rem 0.75rem 1.5rem }
}

/* A phone on its side has no height to spare. */
@media (max-height: 30rem) and (orientation: landscape) {
  .desk { grid-template-columns: minmax(0, 1fr) min(21rem, 55%); padding: 0 0.5rem 0.25rem }
  hgroup h2, hgroup p { font-size: 0.8rem; line-height: 1.2 }
}
