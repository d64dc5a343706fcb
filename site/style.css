@import "stet/look";
@import "./layouts.css";

@palette { color: #e2b455; gray: warm }

:root {
  --font-sans: "Iowan Old Style", "Palatino Linotype", Palatino, Georgia, "Liberation Serif", serif;
  --font-heading: var(--font-sans);
  --font-size: 16px;
  --radius: 6px;

  --leather: #15292a;
  --cream: #f7efdc;
  --ink: #1d1a2e;
  --wax: #b3271e;
  --gold: #e2b455;
  --faint: #b4c6c0;
}

.dark { --border: #ffffff20; background: none }

body {
  min-height: 100dvh;
  background: radial-gradient(ellipse at 35% 40%, #234241, var(--leather) 75%) fixed var(--leather);
}

:where(button, a.button):where(:not(.ghost, .primary, li *)) { border: 1px solid #ffffff2b; background: #ffffff12 }
:where(button, a.button):where(:not(.ghost, .primary, li *, :disabled)):hover { background: #ffffff26 }

/* A tooltip lies over the next card, whose buttons still have to be reachable. */
.floating-panel { pointer-events: none }

dialog { width: min(36rem, 94vw); max-width: none; border: 1px solid #ffffff20; background: #1b3333 }
dialog:has(.copybook) { width: min(62rem, 94vw) }

/* A dialog that's centered would move the sheets under the pointer as the entries come. */
dialog:has(.will-grow) { margin-top: 1.2rem }

/* Each stroke has one color, on its card and on the page. */
.tint-sweep { --tint: #1f62b8 }
.tint-swash { --tint: #0b7a80 }
.tint-hook { --tint: #b4500c }
.tint-whip { --tint: #7a4a28 }
.tint-noose { --tint: #7b3fb5 }
.tint-curl { --tint: #2d7a2f }
.tint-oval { --tint: #b02a78 }
.tint-eight { --tint: #3b3fa0 }
.tint-twirl { --tint: #857000 }
.tint-scroll { --tint: #4a5866 }
