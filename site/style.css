@import "stet/look";

@palette { color: #e2b455; gray: warm }

:root {
  --font-sans: "Iowan Old Style", "Palatino Linotype", Palatino, Georgia, "Liberation Serif", serif;
  --font-heading: var(--font-sans);
  --font-size: 16px;
  --radius: 6px;

  --leather: #15292a;
  --cream: #f7efdc;
  --ink: #1d1a2e;
  --wax: #b3271e;
  --gold: #e2b455;
}

body { background: radial-gradient(ellipse at 35% 40%, #234241, var(--leather) 75%) fixed var(--leather) }

.room { display: grid; grid-template-rows: auto minmax(0, 1fr); height: 100dvh; background: none }
.room > header { display: flex; align-items: center; gap: 0.5rem; padding: 0.5rem 1.5rem }

.desk { display: grid; grid-template-columns: minmax(0, 1fr); padding: 0 1.5rem 1rem }
.stage { min-height: 0 }
