/* The room is only as wide as the page and the cards need, when the page is as tall as it can be. */
.room {
  display: grid;
  grid-template: auto minmax(0, 1fr) / minmax(0, 1fr);
  height: 100dvh;
  max-width: max(64rem, (100dvh - 8.6rem) * 1.465 + 24.75rem);
  margin: auto;
}

.desk {
  display: grid;
  grid-template: auto minmax(0, 1fr) auto / minmax(0, 1fr) min(22.5rem, 55%);
  gap: 0 0.5rem;
  padding: 0 1.25rem 0.75rem 0.5rem;
}

hgroup { display: flex; flex-wrap: wrap; align-items: baseline; gap: 0 0.75rem; padding: 0 2.4% }
hgroup h2 { margin: 0; font-size: 1.15rem; overflow-wrap: anywhere }
hgroup p { margin: 0; color: var(--faint); font-size: 1rem }

aside { grid-area: 1 / 2 / 3; display: flex; flex-direction: column; gap: 0.7rem; overflow-y: auto; scroll-padding-block: 2rem; padding: 6px 3px 3px }
.desk > :global(.stage) { grid-area: 2 / 1 / 4 }

/* The buttons are held to the foot of the window, and whatever comes and goes is above them. */
.dock { grid-area: 3 / 2; display: flex; flex-direction: column; gap: 0.4rem; padding: 0.4rem 3px 3px }
.notice { display: flex; justify-content: space-between; align-items: center; gap: 0.5rem; color: #ffab9e; font-size: 0.9rem; line-height: 1.2 }

/* On a narrow screen the cards scroll under the page, which stays in view. */
@media (max-width: 56rem) and (orientation: portrait), (max-width: 35rem), (max-height: 18rem) {
  .room, .desk { display: flex; flex: 1; flex-direction: column; gap: 0; padding: 0 }
  .room { height: auto; min-height: 100dvh }
  hgroup { padding: 0 0.75rem }
  hgroup p { font-size: 0.9rem; line-height: 1.25 }
  aside { flex: 1; overflow: visible; padding: 0.25rem 0.75rem 0.5rem }

  /* It stays a pixel up, since the end of the page may be a fraction short of the window's. */
  .dock { position: sticky; bottom: 1px; z-index: 2; padding: 0.4rem 0.75rem; background: var(--leather); box-shadow: 0 1px var(--leather) }
}

/* A phone on its side has no height to spare. */
@media (width > 35rem) and (18rem < height <= 30rem) {
  .desk { grid-template-columns: minmax(0, 1fr) min(21rem, 55%); padding: 0 0.5rem 0.25rem }
  hgroup h2, hgroup p { font-size: 0.8rem; line-height: 1.2 }
}

/* A window that's zoomed far in has no room to hold anything in view, so all of it scrolls. The
   buttons then come first, where nothing above them changes its height. */
@media (max-width: 35rem) and (max-height: 30rem), (max-height: 18rem) {
  .desk { width: min(100%, 35rem); margin-inline: auto }
  hgroup { order: -2 }
  .dock { position: static; order: -1; flex-direction: column-reverse }

  /* A page that got too short for where it's scrolled to would scroll back, and move the buttons. */
  aside { min-height: calc(100dvh - var(--least-paper)) }
}
