@import "stet/look";

@palette { color: #e0a94a; gray: warm }

:root {
  --font-heading: "Iowan Old Style", "Palatino Linotype", Palatino, Georgia, "Liberation Serif", serif;
  --radius: 8px;
  --room: #17100d;
  --ink: #f3e7d3;
  --quiet: #b9a68f;
  --gold: #e8b75c;
  --line: #46352a;
  --feed: #e2573a;
  --vent: #56bcc6;
}

/* The page: words and controls on the left, and the scene as large as the window allows. */

main {
  display: grid;
  grid-template:
    ". scene" 1fr
    "header scene" min-content
    "panel scene" minmax(min(36rem, 100dvh - 12rem), auto)
    ". scene" 1fr
    / 26rem minmax(0, calc((100dvh - 2rem) * 1000 / 1120));
  column-gap: clamp(1.5rem, 4vw, 5rem);
  justify-content: center;
  min-height: 100dvh;
  background: var(--room);
  color: var(--ink);
  padding: 1rem 1.5rem;
}

main > header { grid-area: header; display: block; margin-bottom: 1rem }
h1 { margin: 0.25rem 0 0; font-size: 2.4rem; font-weight: 400; line-height: 1.15; letter-spacing: 0 }
h2 { font: 1.7rem var(--font-heading); letter-spacing: 0 }

.eyebrow {
  color: var(--gold);
  font-size: 0.75rem;
  letter-spacing: 0.12em;
  text-transform: uppercase;
}

.steps { display: flex; gap: 0.25rem; margin: 0.9rem 0 0; padding: 0; list-style: none }

.steps li {
  flex: 1;
  margin: 0;
  padding-top: 0.25rem;
  border-top: 3px solid var(--line);
  color: var(--quiet);
  font-size: 0.8rem;
  transition: border-color 0.4s, color 0.4s;
}

.steps .done { border-color: #8d6a35 }
.steps [aria-current] { border-color: var(--gold); color: var(--gold); font-weight: 600 }

.panel > .link { align-self: start; font-size: 0.85rem }
.about { background: var(--room); color: var(--ink) }
.about p { margin-block: 0.9rem }

.story { min-height: 9.5rem }
.story h2 { margin-block: 0.5rem }

.scene { grid-area: scene; align-self: start; position: sticky; top: 1rem; display: grid }
.scene > :is(canvas, .notices) { grid-area: 1 / 1 }

canvas {
  display: block;
  width: 100%;
  height: auto;
  border-radius: var(--radius);
  user-select: none;
}

canvas.workable { cursor: crosshair; touch-action: none }
canvas.aimed { cursor: pointer }

.keys {
  display: none;
  position: absolute;
  inset: auto 0 0;
  font-size: 0.8rem;
  text-align: center;
  text-shadow: 0 0 4px black;
  pointer-events: none;
}

canvas:focus-visible + .keys { display: block }

/* These lie over the cup, so they neither move the board nor hide it. A refusal also stays in the
   window. The words on the backing don't, since they'd cover the board while it's being drawn on. */
.notices { display: flex; flex-direction: column; align-items: center; z-index: 1; pointer-events: none }
.refusal { position: sticky; top: 0.5rem }

/* At the clippers, they keep clear of the cup's dashed ring, and of the keys when those show. */
.notices.low { justify-content: end }
.notices.low:has(+ canvas:focus-visible) { padding-bottom: 2.5rem }
.notices.low .refusal { top: auto; bottom: 0.25rem }

.notices p {
  padding: 0.4rem 0.75rem;
  border: 1px solid var(--gold);
  border-radius: var(--radius);
  background: var(--room);
  font-size: 0.9rem;
  line-height: 1.35;
  text-align: center;
}

/* This is small enough for two lines to fit over the board's rim on the narrowest phone. */
.notices [role="status"] p { padding-block: 0.2rem; font-size: 0.85rem }

.panel { grid-area: panel; display: flex; flex-direction: column; gap: 0.75rem }
.panel:focus { outline: none }
.panel p { color: var(--quiet); font-size: 0.95rem; line-height: 1.5 }

/* Controls. */

button:not(.primary, .link) { background: #241a15; border-color: var(--line); color: var(--ink) }
button:not(.primary, .link, :disabled):hover { background: #35261d }
button.primary { min-height: 3rem; background: var(--gold); color: #231506; font-size: 1.05rem }
button.primary:not(:disabled):hover { background: #f5cb7c }

.choices { display: grid; grid-template-columns: 4.25rem 1fr; align-items: center }
.choices > span { color: var(--quiet); font-size: 0.8rem }
.choices > div { display: flex; gap: 0.375rem }
.choices button { flex: auto; padding-inline: 0.25rem; font-size: 0.8rem }

.choices button[aria-pressed] { flex: 1 }

.choices button:has(svg, .swatch) {
  flex-direction: column;
  gap: 0.125rem;
  height: auto;
  padding-block: 0.4rem 0.25rem;
}

.choices button[aria-pressed="true"] { box-shadow: inset 0 0 0 1.5px var(--gold); color: var(--gold) }
.choices svg { width: 1.1rem; height: 1.1rem }
.hint { margin: -0.25rem 0 0 4.25rem; color: var(--quiet); font-style: italic }

.swatch { --wax: #eccb86; width: 40px; height: 10px; margin-block: 4px; border-radius: 5px }
.swatch-fine { height: 4px; margin-block: 7px; background: var(--wax) }
.swatch-thick { background: var(--wax) }
.swatch-twisted { background: repeating-linear-gradient(50deg, var(--wax) 0 4px, #6b4520 5px 6px) }
.swatch-beaded { background: radial-gradient(circle, var(--wax) 4px, transparent 5px) 0 0 / 10px }

.actions { display: flex; flex-wrap: wrap; gap: 0.5rem }
.actions button { flex: auto; min-height: 3rem }
.actions .primary { flex-grow: 8 }

/* What the page found, in the colors that the channels have on the board. */

.findings {
  display: grid;
  grid-template-columns: 1fr 1fr;
  gap: 1rem;
  margin: 0.25rem 0;
  padding: 0;
  list-style: none;
}

.findings.planned { grid-template-columns: repeat(3, 1fr); gap: 0.375rem }
.findings.planned li { padding-left: 0.5rem }
.findings li { margin: 0; padding-left: 0.75rem; border-left: 5px solid var(--gold) }
.findings .feed { border-color: var(--feed) }
.findings .vent { border-color: var(--vent) }
.findings .pieces { grid-column: 1 / -1 }
.findings strong { display: block; font: 1.4rem var(--font-heading) }
.findings span { display: block; color: var(--quiet); font-size: 0.8rem; line-height: 1.35 }

@media (max-width: 52rem), (orientation: portrait) {
  main {
    grid-template: "header" auto "scene" auto "panel" 1fr / minmax(0, max(26rem, 52dvh));
    padding: 1rem 0.75rem;
  }

  h1 { font-size: 1.9rem }
  .scene { position: relative; top: 0; margin-bottom: 0.75rem }

  /* The counts come right under the board, and Undo and Cast it stay in the window. */
  .findings.planned { order: -1 }
  .intro, .panel > .link { order: 1 }
  .at-hand { position: sticky; bottom: 0; margin-block: -0.5rem; padding-block: 0.5rem; background: var(--room) }
  html { scroll-padding-bottom: 4.5rem }
}
