@import "stet/look";

@palette { color: #1d7482; gray: warm }

:root {
  --font-heading: "Iowan Old Style", "Palatino Linotype", Palatino, Georgia, "Liberation Serif", serif;
  --ink: #1f2233;
  --glow: #ffc933;
  --alarm: #d81e3f;
  --paper: light-dark(#fbf7ee, #1c1b1a);
}

/* The frame */

.app {
  display: grid;
  grid-template: "header stage" auto "sidebar stage" minmax(0, 1fr) / 20.5rem minmax(0, 1fr);
  height: 100dvh;
  background: var(--paper);
}

.app > header { grid-area: header; padding: 1.1rem 1.25rem 0.5rem; }
.app > header h1 { font-size: 1.55rem; line-height: 1.15; margin: 0; }
.app > header em { color: var(--primary-text); }
.app > header p { margin: 0.3rem 0 0; color: var(--muted-foreground); font-size: 0.875rem; }

.unread { max-height: 40dvh; overflow-y: auto; }
.unread .alert { display: grid; gap: 0.3rem; margin-top: 0.5rem; font-size: 0.875rem; }

.app > main { grid-area: stage; position: relative; overflow: clip; }

.app > aside {
  grid-area: sidebar;
  display: flex;
  flex-direction: column;
  gap: 1rem;
  padding: 0.5rem 1.25rem 1rem;
  overflow-y: auto;
}

aside > section > h2 {
  margin: 0 0 0.5rem;
  font: 600 0.72rem var(--font-sans);
  letter-spacing: 0.07em;
  text-transform: uppercase;
  color: var(--muted-foreground);
}

/* The pattern */

#stage {
  position: absolute;
  inset: 0;
  width: 100%;
  height: 100%;
  touch-action: none;
  user-select: none;
}

#stage { cursor: crosshair; outline-offset: -3px; }
#stage:focus:not(:focus-visible) { outline: none; }
#stage:is(.with-move, .with-pull) { cursor: grab; }
.details { stroke-linecap: round; stroke-linejoin: round; }
.outline { stroke-linejoin: round; }

/* The guides over the pattern keep their widths at any zoom. What's repeated by <use> isn't inside
   .guides, so its rules have to begin at its own id. */

.guides { pointer-events: none; }

.guides :is(path, circle), #guides path {
  fill: none;
  stroke-linecap: round;
  stroke-linejoin: round;
  vector-effect: non-scaling-stroke;
}

.lit { stroke: var(--glow); stroke-width: 4.5; }
.rim { stroke: var(--ink); stroke-width: calc(var(--width) + 3px); }
.core { stroke: var(--line, white); stroke-width: var(--width); }
.pins { --width: 5px; }
.echo { --width: 2px; --line: var(--glow); }
.stroke { --width: 3.5px; }
.joins { --width: 11px; --line: var(--glow); }
.missed { --width: 3px; --line: #ff8a9b; stroke-dasharray: 2 9; }
#exchange path { fill: var(--glow); }
.exchange { opacity: 0; animation: glow 1.4s ease-in; }
.veil { fill: white; opacity: 0.6; }
.collision .ring { stroke: var(--ink); }

.collision path.refused {
  fill: var(--alarm);
  fill-opacity: 0.2;
  stroke: var(--alarm);
  stroke-width: 3;
}

.ring {
  stroke: var(--alarm);
  filter: drop-shadow(0 0 25px white);
  stroke-width: 3.5;
  transform-box: fill-box;
  transform-origin: center;
}

@media (prefers-reduced-motion: no-preference) {
  .veil { animation: lift 1.2s 3s forwards; }
  .collision .ring { animation: close-in 0.45s ease-out; }
  .bar i { transition: flex-grow 0.3s; }
}

@keyframes glow { from { opacity: 0.9; } }
@keyframes lift { to { opacity: 0.25; } }
@keyframes close-in { from { scale: 4; opacity: 0; } }

/* What floats over the stage */

.toolbar {
  position: absolute;
  inset: 0.75rem 0.75rem 5rem;
  display: flex;
  flex-direction: column;
  align-items: center;
  gap: 0.5rem;
  pointer-events: none;
}

.tray, .caption { background: var(--paper); border-radius: 0.8rem; box-shadow: 0 2px 12px #0005; }
.tray { display: flex; align-items: center; gap: 0.15rem; padding: 0.3rem; pointer-events: auto; }

button.tool {
  flex-direction: column;
  gap: 0.1rem;
  height: auto;
  min-width: 3.4rem;
  padding: 0.35rem 0.3rem 0.25rem;
  font-size: 0.72rem;
}

button.tool svg { width: 1.2rem; height: 1.2rem; }
button.tool[aria-pressed="true"] { background: var(--primary); color: var(--primary-foreground); }

button.ink {
  width: 1.7rem;
  height: 1.7rem;
  min-height: 0;
  margin: 0.15rem;
  padding: 0;
  overflow: hidden;
  border: 1px solid #0006;
  border-radius: 50%;
  background: linear-gradient(135deg, #f6e3bd 50%, #23808f 50%);
}

button.ink i { display: block; width: 100%; height: 100%; }
button.ink[aria-pressed="true"] { box-shadow: 0 0 0 2px var(--paper), 0 0 0 4px var(--primary); }

.view-tray {
  position: absolute;
  right: 0.75rem;
  top: 50%;
  translate: 0 -50%;
  flex-direction: column;
}

.caption {
  position: absolute;
  inset: auto 0.75rem 0.9rem;
  width: fit-content;
  margin: 0 auto;
  padding: 0.55rem 1rem;
  text-align: center;
  pointer-events: none;
}

.caption.refusal { background: var(--alarm); color: white; }

.unsaved {
  margin: 0;
  padding: 0.3rem 0.75rem;
  border-radius: 0.8rem;
  background: var(--alarm);
  color: white;
  font-size: 0.875rem;
  text-align: center;
}

/* It leaves room for the tray at the side, and stays in view as a phone's page is scrolled. */
.toolbar .unsaved { position: sticky; top: 0.75rem; margin-inline: 4.5rem; }

/* Toasts go above the caption, even if it has three lines. On a phone they're below the stage. */
@media (width > 50rem) {
  .toasts { --toasts-inset: auto 1rem 7rem auto; }
}

/* An open dialog takes in the toasts, and none has a button at its top left. */
dialog .toasts { --toasts-inset: 1rem auto auto 1rem; }

/* The two creatures */

.pair { display: grid; grid-template-columns: repeat(2, minmax(0, 1fr)); gap: 0.5rem 0.75rem; }
.portrait { display: grid; grid-template-columns: 2rem minmax(0, 1fr); gap: 0.35rem; }
.portrait input { width: 100%; height: 2rem; min-height: 0; padding-inline: 0.5rem; }
.portrait input[type="color"] { padding: 0.15rem; }
.portrait > svg { grid-column: 1 / -1; width: 100%; height: 6.25rem; }

.balance {
  grid-column: 1 / -1;
  display: grid;
  grid-template-columns: auto 1fr auto;
  align-items: center;
  gap: 0.5rem;
}

.share { font-size: 0.8rem; font-variant-numeric: tabular-nums; }

.bar {
  grid-area: 1 / 2;
  display: flex;
  gap: 1.5px;
  height: 0.8rem;
  overflow: hidden;
  background: var(--ink);
  border: 1.5px solid var(--ink);
  border-radius: 1rem;
}

/* The gallery */

.choices { display: grid; grid-template-columns: repeat(3, 1fr); gap: 0.5rem; }

.choices button {
  display: grid;
  gap: 0.2rem;
  align-content: start;
  padding: 0;
  background: none;
  font-size: 0.75rem;
  text-align: center;
}

.choices svg { width: 100%; height: auto; border-radius: 0.5rem; }
.choices button:hover svg { outline: 2px solid var(--border); outline-offset: 1px; }
.choices [aria-pressed="true"] { font-weight: 600; }
.choices button[aria-pressed="true"] svg { outline: 2px solid var(--primary); outline-offset: 1px; }

/* The shelf */

.shelf ul { grid-template-columns: repeat(auto-fill, minmax(5.5rem, 1fr)); margin: 0; padding: 0; }
.shelf li { position: relative; margin: 0; list-style: none; }
.shelf .open > svg { aspect-ratio: 4 / 3; content-visibility: auto; }
.shelf .open { width: 100%; white-space: normal; overflow-wrap: anywhere; }

.shelf .remove {
  position: absolute;
  inset: 0.2rem 0.2rem auto auto;
  place-content: center;
  width: 1.5rem;
  height: 1.5rem;
  min-width: 0;
  min-height: 0;
  border-radius: 50%;
  background: var(--paper);
  box-shadow: 0 1px 4px #0006;
}

.shelf button.remove svg, .shelf button.remove:hover svg { width: 0.9rem; outline: none; }

/* Downloads */

.downloads { margin-top: auto; display: flex; flex-wrap: wrap; gap: 0.5rem; }
.downloads h2 { width: 100%; margin: 0; }
.downloads > * { flex: auto; }
.downloads > button:not(.small) { gap: 0.3rem; padding-inline: 0.45rem; }

dialog.preview {
  display: grid;
  grid-template-columns: auto 17rem;
  gap: 1.5rem;
  width: fit-content;
  max-width: calc(100vw - 2rem);
}

.sheet {
  height: min(78dvh, 46rem);
  width: auto;
  max-width: 100%;
  margin: 0;
  background: white;
  box-shadow: 0 2px 10px #0005;
}

.preview > .stack { display: flex; flex-direction: column; margin: 0; }
.preview footer { margin-top: auto; }

/* The panel */

dialog.panel {
  grid-template: minmax(0, 1fr) / minmax(0, 1fr) 25rem;
  width: 80rem;
  height: min(100dvh - 2rem, 52rem);
  max-height: none;
}

.viewer { display: grid; grid-template: minmax(0, 1fr) auto / minmax(0, 1fr); gap: 0.5rem; }
.pager { display: flex; justify-content: center; gap: 0.5rem; }
.pager select { flex: 0 1 20rem; min-width: 0; }
.panel > .stack { gap: 0.75rem; margin: -4px; padding: 4px; overflow-y: auto; }
.panel > .stack > * { flex: none; margin-bottom: 0; }
.panel .stack > p { font-size: 0.875rem; }
.panel footer { display: flex; flex-wrap: wrap; gap: 0.5rem; }
.panel .progress { width: 100%; margin: 0; }
.tallies :is(th, td) { padding-inline: 0.35rem; }
.tallies td:first-child { overflow-wrap: anywhere; white-space: normal; }

.viewer .zoomable-frame { container-type: size; background: var(--muted); }
.paper { display: grid; place-content: center; width: 100cqw; height: 100cqh; }
.paper .sheet { width: min(96cqw, 96cqh * var(--shape)); height: auto; }

.settings { display: grid; grid-template-columns: repeat(3, minmax(0, 1fr)); gap: 0.5rem; }
.settings input { width: 100%; }

@media (max-width: 50rem) {
  dialog.preview { grid-template-columns: minmax(0, 1fr); }
  dialog.panel { grid-template: max(48dvh, 16rem) auto / minmax(0, 1fr); gap: 0; padding: 0.75rem; }
  .panel > .stack { overflow-y: visible; }
  .settings { grid-template-columns: repeat(2, minmax(0, 1fr)); }
  .sheet { height: 40dvh; justify-self: center; }
  .app { grid-template: "header" auto "stage" 72dvh "sidebar" auto / minmax(0, 1fr); height: auto; }
  .app > header { padding-block: 0.75rem; }
  .app > aside { padding-top: 1rem; }
  .toolbar { inset-inline: 0; }
  .tray { gap: 0; }
  .caption, .unsaved { font-size: 0.8rem; }
  button.tool { min-width: min(3.4rem, 13vw); padding-inline: 0; }
}
