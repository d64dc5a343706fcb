/* Where the parts of the screen go, in each size of window. No other sheet asks about that size.

   Layout     Window                        What it does                             Overrides
   Wide       any other                     has the cards beside the paper           nothing
   Sideways   a phone on its side           does the same, with less to spare        Wide
   Narrow     an upright phone or tablet    scrolls the cards under the paper        Wide
   Zoomed     one that's zoomed far in      scrolls all of the page as one column    Wide and Narrow

   Every Zoomed window is also Narrow. A Sideways window is never Narrow or Zoomed. The trims at the
   end apply in any layout.

   The other sheets come after this one. So a rule that overrides one of theirs also names a parent,
   as `.stage .note` does, which makes it the more specific. */

:root {
  /* The paper is the 1200 by 800 leaf with a rim of 30 (paper.stet), so this is 1260 / 860. */
  --paper-shape: 1.465;

  /* At this height, the leaf is just over 180 pixels wide. */
  --least-paper: 132px;

  /* Wide: the column of cards, and the space round the two columns. */
  --cards-width: 22.5rem;
  --desk-left: 0.5rem;
  --desk-gap: 0.5rem;
  --desk-right: 1.25rem;
  --beside-paper: calc(var(--desk-left) + var(--desk-gap) + var(--cards-width) + var(--desk-right));

  /* Wide: about what the masthead, the title and the stage's footer take from the paper's height. */
  --above-and-below-paper: 8.6rem;

  /* Narrow: the stage takes at most this much of the window, and always leaves `--below-stage` for
     the dock and a card or two. `--dock-room` is what's allowed for the dock. */
  --tallest-stage: 58dvh;
  --below-stage: 15rem;
  --dock-room: 8.5rem;
}

/* Wide. The room is only as wide as the paper and the cards need, when the paper is as tall as it
   can be. */
.room {
  display: grid;
  grid-template: auto minmax(0, 1fr) / minmax(0, 1fr);
  height: 100dvh;
  max-width: max(64rem, (100dvh - var(--above-and-below-paper)) * var(--paper-shape) + var(--beside-paper));
  margin: auto;
}

.desk {
  display: grid;
  grid-template: auto minmax(0, 1fr) auto / minmax(0, 1fr) min(var(--cards-width), 55%);
  gap: 0 var(--desk-gap);
  padding: 0 var(--desk-right) 0.75rem var(--desk-left);
}

.stage { grid-area: 2 / 1 / 4; display: grid; grid-template-rows: minmax(var(--least-paper), auto) max-content; align-content: start; min-height: 0 }
.desk > aside { grid-area: 1 / 2 / 3; display: flex; flex-direction: column; gap: 0.7rem; overflow-y: auto; scroll-padding-block: 2rem; padding: 6px 3px 3px }

/* The buttons are held to the foot of the window, and whatever comes and goes is above them. */
.dock { grid-area: 3 / 2; display: flex; flex-direction: column; gap: 0.4rem; padding: 0.4rem 3px 3px }

/* Sideways. There's no height to spare, so the free page's buttons have to fit in one row. */
@media (width > 35rem) and (18rem < height <= 30rem) {
  .desk { grid-template-columns: minmax(0, 1fr) min(21rem, 55%); padding: 0 0.5rem 0.25rem }
  .desk > hgroup :is(h2, p) { font-size: 0.8rem; line-height: 1.2 }
  .stage .actions button:not(.icon) { padding-inline: 0.4rem; font-size: 0.85rem }
  .stage .actions button:not(.icon) svg { display: none }
}

/* Narrow. The stage and the dock stay in view, and the cards scroll under both. */
@media (max-width: 56rem) and (orientation: portrait), (max-width: 35rem), (max-height: 18rem) {
  html body { background: var(--leather) }

  /* A scroll bar that came and went with the cards would shift the buttons sideways. */
  html:not(:has(dialog)) { overflow-y: scroll }

  /* The focus is kept between the stage and the dock. */
  html:has(aside :focus-visible) { scroll-padding-block: calc(var(--tallest-stage) + 2dvh) var(--dock-room) }
  html:has(.stage footer :focus-visible) { scroll-padding-bottom: var(--dock-room) }

  .room, .desk { display: flex; flex: 1; flex-direction: column; gap: 0; padding: 0 }
  .room { height: auto; min-height: 100dvh }
  .desk > hgroup { padding: 0 0.75rem }
  .desk > hgroup p { font-size: 0.9rem; line-height: 1.25 }
  .desk > aside { flex: 1; overflow: visible; padding: 0.25rem 0.75rem 0.5rem }

  .stage { position: sticky; top: 0; z-index: 2; flex: none; max-height: min(var(--tallest-stage), 100dvh - var(--below-stage)); background: var(--leather) }
  .stage > footer { gap: 0 0.5rem; min-height: 3.2rem; padding: 0 0.75rem 0.25rem }
  .stage > footer:not(:has(.afterward)) > [role="status"] { width: 100% }

  /* It stays a pixel up, since the end of the page may be a fraction short of the window's. */
  .dock { position: sticky; bottom: 1px; z-index: 2; padding: 0.4rem 0.75rem; background: var(--leather); box-shadow: 0 1px var(--leather) }
}

/* Zoomed. There's no room to hold anything in view, so all of it scrolls. The buttons then come
   first, where nothing above them changes its height. */
@media (max-width: 35rem) and (max-height: 30rem), (max-height: 18rem) {
  /* The browser would scroll to keep the paper steady as a hint appears, and so move the buttons. */
  html { overflow-anchor: none }
  html:has(aside :focus-visible, .stage footer :focus-visible) { scroll-padding-block: 2rem }

  .desk { width: min(100%, 35rem); margin-inline: auto }
  .desk > hgroup { order: -2 }
  .dock { position: static; order: -1; flex-direction: column-reverse }

  /* The buttons are held by their top here, so the row that comes and goes is below them. */
  .dock .signature { grid-row: 2 }
  .dock .has-signature > :not(.signature) { grid-row: 1 }

  .stage { position: static; max-height: none }

  /* A finger can't scroll by the free page's paper, so that never fills the window. */
  .stage > .paper { max-height: max(var(--least-paper), 100dvh - 3rem) }

  /* A page that got too short for where it's scrolled to would scroll back, and move the buttons. */
  .desk > aside { min-height: calc(100dvh - var(--least-paper)) }
}

/* The trims. Each saves some room, and none of them overrides a layout. */

/* Once the goals are all met, they give up their room to the buttons. */
@media (max-width: 70rem) {
  .stage > footer:has(.afterward) > .goals { display: none }
}

@media (max-width: 56rem) {
  .masthead { gap: 0; padding: 0.4rem 0.25rem 0.1rem 0.75rem }
  .masthead button { padding-inline: 0.55rem }
  .stage :is([role="status"], .goals) { font-size: 0.95rem }
  .stage .note { min-height: 2.4rem }
}

/* The paper gives way to the footer, and once it's as small as it may be, they scroll. */
@media (max-height: 35rem) {
  .stage { overflow-y: auto }
}

@media (max-height: 30rem) {
  .masthead { padding-block: 0 }
  .masthead h1 svg { width: min(100%, 12rem) }
}
