@import "stet/look";

@palette { color: #1d7482; gray: warm }

:root {
  --font-heading: "Iowan Old Style", "Palatino Linotype", Palatino, Georgia, "Liberation Serif", serif;
  --ink: #1f2233;
  --paper: light-dark(#fbf7ee, #1c1b1a);
}

/* The frame */

.app {
  display: grid;
  grid-template: "header stage" auto "panel stage" minmax(0, 1fr) / 20.5rem minmax(0, 1fr);
  height: 100dvh;
  background: var(--paper);
}

.app > header { grid-area: header; padding: 1.1rem 1.25rem 0.5rem; }
.app > header h1 { font-size: 1.55rem; line-height: 1.15; margin: 0; }
.app > header em { color: var(--primary-text); }
.app > header p { margin: 0.3rem 0 0; color: var(--muted-foreground); font-size: 0.875rem; }

.app > main { grid-area: stage; position: relative; overflow: hidden; }

.app > aside {
  grid-area: panel;
  display: flex;
  flex-direction: column;
  gap: 1rem;
  padding: 0.5rem 1.25rem 1rem;
  overflow-y: auto;
}

aside h2 {
  margin: 0 0 0.5rem;
  font: 600 0.72rem var(--font-sans);
  letter-spacing: 0.07em;
  text-transform: uppercase;
  color: var(--muted-foreground);
}

/* The pattern */

#stage { position: absolute; inset: 0; width: 100%; height: 100%; touch-action: none; user-select: none; }
.body { stroke: var(--ink); stroke-width: 22; stroke-linejoin: round; }

/* The gallery */

.choices { display: grid; grid-template-columns: repeat(3, 1fr); gap: 0.5rem; }
.choices button { display: grid; gap: 0.2rem; align-content: start; padding: 0; background: none; font-size: 0.75rem; text-align: center; }
.choices svg { width: 100%; height: auto; border-radius: 0.5rem; }
.choices button:hover svg { outline: 2px solid var(--border); outline-offset: 1px; }
.choices [aria-pressed="true"] { font-weight: 600; }
.choices button[aria-pressed="true"] svg { outline: 2px solid var(--primary); outline-offset: 1px; }

@media (max-width: 50rem) {
  .app { grid-template: "header" auto "stage" 72dvh "panel" auto / minmax(0, 1fr); height: auto; }
  .app > header { padding-block: 0.75rem; }
  .app > aside { padding-top: 1rem; }
}
