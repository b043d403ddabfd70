@import "stet/look";

@palette { color: #4ac9e8; gray: cool }

:root {
  --radius: 10px;
  --font-heading: "Iowan Old Style", "Palatino Linotype", Palatino, Georgia, serif;
  --crooked: hsl(310 74% 58%);
  --impurity: hsl(76 95% 56%);
  --hexagon: polygon(50% 0, 93% 25%, 93% 75%, 50% 100%, 7% 75%, 7% 25%);
  --line: rgb(160 190 255 / 0.16);
}

.ice { --mineral: hsl(192 78% 60%); }
.emerald { --mineral: hsl(156 72% 48%); }
.sapphire { --mineral: hsl(219 92% 68%); }

.game button.primary { background: var(--mineral); color: #05070f; }
.game button.primary:hover { filter: brightness(1.1); }

body { background: #05070f; }

/* The chamber is as large a square as fits beside the panel. It leaves at least 16rem of the width
   for the panel, the gap and the edges, so that the panel's words fit in a narrow window. */
.game {
  --ring: var(--mineral);
  --edge: 1.5rem;
  --chamber: min(100dvh - 2 * var(--edge), 62vw, 100vw - 16rem, 62rem);
  --figure: 3.6rem;
  display: grid;
  grid-template: "stage title" auto "stage panel" 1fr / var(--chamber) minmax(0, 21.5rem);
  gap: 1.25rem 3vw;
  place-content: center;
  min-height: 100dvh;
  max-width: none;
  padding: var(--edge);
  background: radial-gradient(120% 90% at 35% 100%, #111f40, #05070f 75%);
}

.game > header {
  grid-area: title;
  display: flex;
  align-items: start;
  justify-content: space-between;
}

h1 { font-size: 2.2rem; font-weight: 500; line-height: 1.08; }
h1 em { color: var(--mineral); }

.stage {
  grid-area: stage;
  container-type: inline-size;
  position: sticky;
  top: var(--edge);
  align-self: start;
  border-radius: 8px;
  box-shadow: 0 0 0 1px var(--line);
  user-select: none;
  -webkit-user-select: none;
}

canvas { display: block; width: 100%; height: auto; aspect-ratio: 1; border-radius: 8px; }
canvas:focus-visible { outline: 1px solid var(--mineral); outline-offset: -1px; }
canvas.playing { cursor: crosshair; touch-action: none; }

.stage .cover { position: absolute; inset: 0; width: 100%; height: 100%; border-radius: 8px; background: none; outline-offset: -2px; }

.advice { position: absolute; inset: 7% 0.5rem auto; display: flex; justify-content: center; pointer-events: none; }
.corner ~ .advice { top: max(7%, 2.25rem); }
.advice p {
  padding: 0.45rem 1.1rem;
  border: 1px solid var(--line);
  border-radius: 2rem;
  background: rgb(7 12 28 / 0.8);
  font-size: clamp(0.8rem, 2vmin, 1.05rem);
  text-align: center;
}
.advice .countdown { width: 2em; padding: 0; border-radius: 50%; color: var(--mineral); font-size: 6.5cqw; line-height: 2; }
.advice .hot { border-color: #ff5a52; background: rgb(90 14 12 / 0.85); }

.stage .corner { position: absolute; top: 0.5rem; left: 0.5rem; margin: 0; padding: 0.1rem 0.6rem; border-radius: 1rem; background: var(--mineral); color: #05070f; font-size: 0.85rem; font-weight: 600; pointer-events: none; }

.pin { position: absolute; display: flex; translate: -50% 50%; pointer-events: none; }
.root-mark {
  flex: none;
  width: max(5.4cqw, 1.4rem);
  max-width: none;
  height: max(5.4cqw, 1.4rem);
  fill: none;
  stroke: #ffe14d;
  stroke-width: 2.2;
  filter: drop-shadow(0 0 1px #000) drop-shadow(0 0 1px #000);
}
.patch-number {
  display: grid;
  flex: none;
  place-content: center;
  width: 1.7em;
  height: 1.7em;
  border: 0.22em solid;
  border-radius: 0.4em;
  background: #05070f;
  color: #fff;
  font-weight: 700;
}
.pin .patch-number { box-shadow: 0 0 0 1px #fff; font-size: clamp(0.7rem, 2.4cqw, 1.1rem); }

.panel { grid-area: panel; container-type: inline-size; display: flex; flex-direction: column; gap: 1rem; }
.game :is(h1, h2, .panel > p, .figure) { margin: 0; }

/* A label wraps sooner than make the panel wider. */
.panel button { height: auto; white-space: normal; }

.panel h2 { font-family: var(--font-heading); font-size: 1.7rem; font-weight: 500; outline: none; }

/* The tabs stay put, though the practice's sentence may take fewer lines than the others'. */
#comparison.steady { min-height: 2lh; }

.heading { display: flex; flex-wrap: wrap; align-items: center; gap: 0.25rem 0.75rem; }

.actions { display: grid; grid-template-columns: 1fr 1fr; gap: 0.5rem; }
.actions button { min-height: 2.6rem; padding-inline: 0.25rem; }

.actions .whole { grid-column: 1 / -1; }

.costs { display: grid; gap: 0.15rem; margin-top: 0.35rem; }
.costs :is(h3, p) { margin: 0; font-size: inherit; }
.costs button { justify-content: start; gap: 0.6rem; min-height: 2.25rem; padding-inline: 0.25rem; font-weight: 400; text-align: start; }
.costs button svg { margin-inline-start: auto; }

.viewer input { width: 100%; height: 1.75rem; margin: 0; accent-color: var(--mineral); }
.viewer .segmented { display: flex; }
.viewer .segmented button { flex: 1; min-height: 0; height: auto; padding-inline: 0; }

[role="tablist"] > * { flex: 1; justify-content: center; padding-inline: 0.25rem; }
[role="tab"][aria-selected="true"] { border-color: var(--mineral); }
[role="tabpanel"] { display: grid; gap: 1rem; padding: 0; }

/* A toast may hold a whole link. */
[data-kind] { overflow-wrap: anywhere; }

.lead { font-size: 1.05rem; }
.start { min-height: 3rem; font-size: 1.05rem; }

.minerals { display: grid; grid-template-columns: repeat(auto-fit, minmax(5.5em, 1fr)); gap: 0.5rem; margin: 0; padding: 0; border: 0; }
.minerals .mineral {
  position: relative;
  display: grid;
  grid-template-columns: 1fr;
  justify-items: center;
  gap: 0.1rem;
  padding: 0.75rem 0.25rem 0.6rem;
  border: 1px solid var(--line);
  border-radius: var(--radius);
  cursor: pointer;
}
.mineral:hover { background: rgb(255 255 255 / 0.04); }
.mineral:has(:checked) { border-color: var(--mineral); background: color-mix(in srgb, var(--mineral) 14%, transparent); }
.mineral:has(:focus-visible) { outline: 2px solid var(--mineral); outline-offset: 2px; }
.mineral input { position: absolute; inset: 0; z-index: 1; width: 100%; height: 100%; margin: 0; opacity: 0; cursor: pointer; }
.mineral small { grid-column: 1; }
.gem {
  width: 2rem;
  height: 2rem;
  margin-bottom: 0.3rem;
  background: conic-gradient(from -60deg, #fff6 120deg, #0004 0 240deg, #0000 0), var(--mineral);
  clip-path: var(--hexagon);
}

.figures { display: flex; justify-content: space-between; gap: 1rem; }
.figure { color: var(--muted-foreground); }
.figure strong {
  display: block;
  color: var(--mineral);
  font-size: min(var(--figure), 19cqw);
  font-weight: 300;
  font-variant-numeric: tabular-nums;
  line-height: 1;
}
.second { text-align: end; }
.second strong { color: var(--foreground); }

.legend { display: grid; margin: 0; padding: 0; list-style: none; }
.legend li { display: flex; align-items: center; gap: 0.75rem; margin: 0; padding: 0.55rem 0; border-top: 1px solid var(--line); }
.guide li { color: var(--muted-foreground); }
.guide b { color: var(--foreground); }
.legend .number { margin-inline-start: auto; }

/* Each swatch is a small copy of what the canvas draws. */
.swatch { flex: none; width: 1.15rem; height: 1.15rem; border-radius: 50%; }
.swatch.mismatch {
  border-radius: 0;
  background: radial-gradient(circle, #fff 16%, var(--crooked) 20%);
  clip-path: var(--hexagon);
  rotate: 20deg;
}
.swatch.impurity { background: radial-gradient(circle at 35% 30%, #fff, var(--impurity) 50%, #6d9400); }
.swatch.grains { background: conic-gradient(#c9577a 33%, #c99a3c 0 66%, #8a5cc9 0); }
.swatch.hole { border: 2px solid #fff; scale: 0.85; }
.swatch.frost { background: radial-gradient(circle at 35% 30%, #fff, #98a5b8 55%); scale: 0.75; }

@media (hover: none) {
  .keys { display: none; }
}

@container (max-width: 18rem) {
  .verdict .actions { grid-template-columns: 1fr; }
  [role="tablist"] { gap: 0; }
}

/* The verdict is the longest panel, so it's the first to be packed more tightly. */
@media (max-height: 58rem) {
  .panel.verdict, .verdict [role="tabpanel"] { gap: 0.5rem; }
  .verdict .legend li { padding: 0.25rem 0; }
  .verdict .actions button { min-height: 2.25rem; }
}

/* A short window keeps the whole chamber in view, and packs the panel more tightly. */
@media (max-height: 46rem) {
  .game { --edge: 0.6rem; --figure: 2.6rem; row-gap: 0.75rem; }
  .panel { gap: 0.7rem; }
}

/* On an upright, squarish or narrow screen, the panel goes below the chamber. The chamber leaves
   16rem of the height for the title and the top of the panel, but won't shrink past 22rem for it. */
@media (max-aspect-ratio: 6/5), (width < 30rem) {
  .game {
    --figure: 2.4rem;
    grid-template: "title" auto "stage" auto "panel" 1fr / min(100%, 100dvh - 1.2rem, max(100dvh - 16rem, 22rem));
    gap: 0.75rem;
    padding: 0.6rem;
  }

  .stage { position: relative; top: 0; }
  .panel { gap: 0.75rem; }
}

/* Both of those have a smaller title, and tighter lists. */
@media (max-height: 46rem), (max-aspect-ratio: 6/5), (width < 30rem) {
  .game > header { align-items: center; }
  h1 { font-size: 1.35rem; }
  .legend li { padding: 0.35rem 0; }
}
