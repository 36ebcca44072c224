@import "stet/look";

@palette { color: #24408e; gray: warm }

:root { --radius: 12px; --font-heading: ui-rounded, "Nunito", "Varela Round", system-ui, sans-serif; }

/* The look would enlarge these for a touch screen, and then less would fit than with a mouse. */
:root { --control-height: 2rem; --look-text: 0.875rem; --small: calc(0.875rem * 0.93); }

html, body { height: 100%; overflow: hidden; background: #17485a; }

/* The canvas fills the window, and the dish is drawn in whatever room the cards leave. */
canvas { position: fixed; inset: 0; width: 100%; height: 100%; touch-action: none; cursor: crosshair; }

main {
  position: fixed;
  inset: 0;
  display: grid;

  /* Where there isn't room for everything, the cards shrink and scroll before the dish is lost. */
  --dish: minmax(40vmin, 1fr);
  --card-width: minmax(0, 12.25rem);
  grid-template: "tool-card stage milk-card" var(--dish) / var(--card-width) var(--dish) var(--card-width);
  gap: 0.5rem;
  padding: 0.75rem;
  user-select: none;
}

#stage { grid-area: stage; position: relative; display: grid; place-items: center; container-type: size; pointer-events: none; }
#stage > * { grid-area: 1 / 1; }
#stage .alert { background: var(--card); }
.dishes { --across: 100cqmin; display: grid; }
.dish { display: grid; place-items: center; width: var(--across); height: var(--across); container-type: size; }
#stage .ring { width: 7cqmin; height: 7cqmin; border: 2px solid #24408e; border-radius: 50%; box-shadow: 0 0 0 2px white; }

.tool-card { grid-area: tool-card; }
.milk-card { grid-area: milk-card; }

.tool-card, .milk-card {
  position: relative;
  align-self: center;
  display: grid;
  gap: 0.8rem;
  max-height: 100%;
  overflow: auto;
  padding: 0.85rem;
  border-radius: 18px;
  color: var(--foreground);
  background: #fffaf0;
  box-shadow: 5px 8px 20px #04161d80;
}

/* A pair's gauges leave this card, so it hangs from its top, and its buttons stay where they are. */
.milk-card { --above: max(0px, 50vh - 14rem); align-self: start; margin-top: var(--above); max-height: calc(100% - var(--above)); }

h1 { margin: 0; font-size: 1.55rem; font-weight: 800; line-height: 1.05; color: #24408e; }
h2 { margin: 0 0 0.35rem; font-size: 0.8rem; font-weight: 700; }
.hint { display: grid; font-size: 0.85rem; line-height: 1.4; color: var(--muted-foreground); }
.hint > * { grid-area: 1 / 1; margin: 0; }
.hint .room { visibility: hidden; }
.hint .room::before { content: attr(data-text); }

/* A finger's events go to whatever it landed on, and are lost if that's a label that then changes. */
button * { pointer-events: none; }

.tools { display: grid; grid-template-columns: 1fr 1fr; gap: 0.4rem; }
.tools button { flex-direction: column; gap: 0.15rem; height: auto; padding: 0.55rem 0; font-size: 0.8rem; }
.tools svg { width: 1.6rem; height: 1.6rem; }
.tools [aria-pressed="true"] { color: white; background: #24408e; border-color: #24408e; }

.colors { display: grid; gap: 0.25rem; }
.dot-it { gap: 0.3rem; height: 2rem; min-height: 0; padding: 0 0.5rem; font-size: 0.8rem; white-space: nowrap; }
.colorings { display: grid; grid-template-columns: repeat(5, 1fr); }
.colorings button { display: grid; place-items: center; height: 2.5rem; padding: 0; border-radius: 10px; }
.colorings svg { width: 1.85rem; height: 1.85rem; fill: currentColor; }
.colorings [aria-pressed="true"] { background: white; box-shadow: inset 0 0 0 2px #24408e; }
.coloring-red { color: #f52650; }
.coloring-yellow { color: #fbc20e; }
.coloring-green { color: #2cb857; }
.coloring-blue { color: #1e8cf0; }
.coloring-purple { color: #8a38dc; }

/* These wipe the picture, so they always have their heading, and don't look like the views' switch. */
.milks { display: flex; gap: 0.25rem; }
.milks button, .bring-back { gap: 0.2rem; height: 2rem; min-height: 0; padding: 0 0.25rem; font-size: 0.8rem; white-space: nowrap; }
.milks button { flex: auto; padding: 0 0.1rem; color: #24408e; background: white; border: 1px solid #24408e; }
.milks [aria-pressed="true"] { color: white; background: #24408e; }

.segmented { display: flex; width: 100%; }
.segmented button { flex: auto; padding-inline: 0.3rem; font-size: 0.8rem; }

.gauge { font-size: 0.8rem; }
.gauge .bar { display: flex; height: 0.8rem; overflow: hidden; border-radius: 1rem; background: #e9e3d5; }
.gauge .bar span { transition: width 0.25s linear; }
.gauge dl { display: grid; gap: 0; margin: 0.4rem 0; }
.gauge dl div { display: flex; justify-content: space-between; }
.gauge dt, .gauge dd { margin: 0; font-weight: normal; color: inherit; font-variant-numeric: tabular-nums; }
.gauge i { display: inline-block; width: 0.6rem; height: 0.6rem; margin-right: 0.4rem; border-radius: 50%; }
.gauge .surface { background: #2fcf98; }
.gauge .below { background: #2f7fb0; }
.gauge .bound { background: #f0b445; }
.gauge .fat { grid-template-columns: 1fr auto; gap: 0.15rem; font-size: inherit; }
.gauge progress { grid-column: 1 / -1; width: 100%; }
.gauge .count { display: flex; flex-wrap: wrap; justify-content: space-between; align-items: baseline; gap: 0 0.3em; margin: 0.5em 0 0; }
.gauge .count strong { font-size: 1.15em; color: #24408e; font-variant-numeric: tabular-nums; }
.gauge mark { padding: 0 0.25em; border-radius: 0.4em; color: inherit; background: #f8d58d; }

.actions { display: flex; gap: 0.4rem; }
.actions .show { flex: 1; }

.tip { pointer-events: none; }
.tip.in-the-way { visibility: hidden; }

.help { user-select: text; }
.help header { display: flex; align-items: center; justify-content: space-between; }
.help h2 { margin: 0; font-size: 1.3rem; color: #24408e; }

/* Fingers get taller buttons wherever there's height to spare. Cards at the sides have no width to spare. */
@media (pointer: coarse) and ((min-height: 760px) or (max-aspect-ratio: 3 / 4)) {
  .tool-card, .milk-card { --control-height: 2.75rem; }
  @media (aspect-ratio > 6 / 5) { .actions .icon { width: 2rem; } }
}

/* In a large window there's room for larger cards. */
@media (min-width: 1400px) and (min-height: 760px) {
  html { font-size: 120%; }
  main { padding-inline: max(0.75rem, (100vw - 100vh - 29rem) / 2); }
}

/* On a phone that's held sideways, the cards keep only their buttons and the gauge's bars. */
@media (max-height: 480px) {
  main { --card-width: minmax(0, 10.5rem); padding: 0.4rem; }
  .tool-card, .milk-card { gap: 0.45rem; padding: 0.55rem; }
  h1 { font-size: 1rem; }
  .hint { font-size: 0.75rem; line-height: 1.25; }
  .tool-card .hint { display: none; }
  .tools button { padding: 0.3rem 0; }
  .colorings svg { width: 1.5rem; height: 1.5rem; }
  .looking h2, .milk-card .gauge h2 { display: none; }
  h2 { margin-bottom: 0.15rem; }
  .milk-card { --above: max(0px, 50vh - 10rem); gap: 0.25rem; padding-block: 0.3rem; }
  .milk-card dl { margin-block: 0.1rem; }
  .milk-card .count { margin-top: 0.2em; font-size: 0.68rem; }
}

/* In an upright window, the cards go above and below the dish. */
@media (max-aspect-ratio: 6 / 5) {
  main {
    grid-template: "milk-card" minmax(0, auto) "stage" var(--dish) "tool-card" minmax(0, auto) / minmax(0, 1fr);
    padding: 0.5rem;
  }

  .tool-card, .milk-card { justify-self: center; width: min(100%, 34rem); gap: 0.45rem 0.6rem; padding: 0.6rem 0.7rem; }
  .milk-card { --above: 0px; grid-template-columns: auto 1fr; align-items: end; }
  .pouring, .looking { display: flex; flex-wrap: wrap; align-items: center; gap: 0.15rem 0.4rem; }
  .pouring h2, .looking h2 { margin: 0; }
  .pouring h2 { flex: 1 1 4.5rem; max-width: max-content; line-height: 1.15; }
  .milks, .segmented { flex: 1 0 auto; width: auto; }
  .bring-back { padding-inline: min(0.5rem, 1.5vw); }
  .bring-back, .segmented button { font-size: min(0.8rem, 4vw); }
  .tool-card { grid-template-columns: 1fr auto; align-items: center; }
  .pouring, .milk-card .gauge, .hint, .tools, .colors { grid-column: 1 / -1; }
  h1 { font-size: 1.2rem; }
  .actions { grid-area: 1 / 2; }
  .hint { font-size: clamp(0.68rem, 3.4vw, 0.78rem); text-align: center; }

  .tools { grid-template-columns: repeat(4, 1fr); }
  .tools button { padding: 0.35rem 0; }
  .colors { grid-template-columns: 1fr auto; align-items: center; }
  .colorings svg { max-width: 9.5vw; }
  .milk-card .gauge { display: grid; grid-template-columns: 1fr auto; align-items: center; column-gap: 0.6em; font-size: min(0.72rem, 3.1vw); white-space: nowrap; }
  .milk-card .soap { grid-column: 1 / -1; }
  .milk-card .count { flex-wrap: nowrap; margin: 0; font-size: inherit; line-height: 1.2; }
  .milk-card dt { font-size: inherit; }
  .milk-card dl { display: flex; justify-content: space-between; margin-block: 0.25rem; }
  .milk-card dl div { gap: 0.3rem; }
  .milk-card .fat { grid-template-columns: auto 2.2rem 1fr; align-items: center; gap: 0.4rem; }
  .milk-card progress { grid-column: auto; }
}

/* If it's short too, as a small phone's is, the cards drop most headings and tighten up. */
@media (max-aspect-ratio: 6 / 5) and (max-height: 700px) {
  .tool-card, .milk-card { row-gap: 0.25rem; padding-block: 0.3rem; }
  main { gap: 0.25rem; }
  .looking h2, .milk-card .gauge h2 { display: none; }
  .tools button { gap: 0; padding: 0.15rem 0; }
  .tools svg { width: 1.25rem; height: 1.25rem; }
  .colorings button { height: 2.1rem; }
}

/* A pair stands side by side, with a margin below each dish for its gauge. No size here depends on
   what a gauge says, so the dishes can't jump. */
.dishes.pair {
  --gap: 0.5rem;
  --across: min((100cqw - var(--gap)) / 2, 100cqh - min(4.25rem, 50cqh));
  grid-auto-flow: column;
  grid-template: var(--across) min(100cqh - var(--across), 12rem) / repeat(2, max(var(--across), min((100cqw - var(--gap)) / 2, 9rem)));
  column-gap: var(--gap);
  justify-items: center;
}

.margin { display: grid; align-items: start; justify-items: center; justify-self: stretch; margin-top: 0.25rem; container: margin / size; }

/* In a tall room the dishes are larger one above the other, with their margins beside them. */
@container (orientation: portrait) and (min-width: 12rem) {
  .dishes.pair {
    --across: min((100cqh - var(--gap)) / 2, 100cqw - clamp(6.25rem, 36cqw, 10rem));
    grid-auto-flow: row;
    grid-template: repeat(2, var(--across)) / var(--across) min(100cqw - var(--across), 13rem);
    gap: var(--gap) 0;
  }

  .margin { align-items: center; margin: 0 0 0 0.25rem; }
}

.caption {
  display: grid;
  gap: 0.25em;
  width: min(100cqw, 25rem);
  max-height: 100cqh;
  overflow: auto;
  padding: 0.35em 0.5em;
  border-radius: 0.9em;
  font-size: 0.7rem;
  line-height: 1.25;
  color: var(--foreground);
  background: #fffaf0;
  box-shadow: 3px 5px 12px #04161d80;
  pointer-events: auto;
}

.caption header { display: flex; flex-wrap: wrap; justify-content: space-between; align-items: baseline; gap: 0 0.4em; }
.caption header h2 { margin: 0; font-size: 1.15em; line-height: inherit; }
.caption .count { display: contents; }
.caption .fat { grid-template-columns: auto 2.7em 1fr; align-items: center; gap: 0.3em; line-height: inherit; white-space: nowrap; }
.caption progress { grid-column: auto; min-width: 0; }
.caption dl { margin: 0.25em 0 0; }
.caption dt, .caption .hint { font-size: inherit; line-height: inherit; text-align: start; }
.caption .soap h2 { margin-bottom: 0.25em; font-size: inherit; }

/* The name, the counts and the fat always show. The remark comes next, and then the soap. */
.caption .hint, .caption .soap, .caption .soap h2 { display: none; }

@container margin ((width >= 5.5rem) and (height >= 11.5rem)) or ((width >= 8.5rem) and (height >= 7.25rem)) or ((width >= 14rem) and (height >= 5.75rem)) {
  .caption .hint { display: grid; }
}

@container margin ((width >= 8rem) and (height >= 13rem)) or ((width >= 8.5rem) and (height >= 11rem)) or ((width >= 14rem) and (height >= 8.5rem)) {
  .caption .soap { display: block; }
}

@container margin (width < 5.5rem) {
  .caption { padding-inline: 0.25em; }
  .caption .fat { display: flex; flex-wrap: wrap; gap: 0 0.3em; }
  .caption progress { display: none; }
}

@container margin (width >= 14rem) {
  .caption dl { display: flex; flex-wrap: wrap; justify-content: space-between; column-gap: 0.5em; }
  .caption dl div { gap: 0.3em; }
  .caption header h2 { flex: auto; }
}

@container margin (width >= 24rem) and (height >= 11rem) {
  .caption { gap: 0.4em; padding: 0.7em 0.9em; font-size: 0.85rem; }
  .caption .soap h2 { display: block; }
}

/* A high-contrast theme replaces every color and drops every shadow, so what's told by color keeps its own. */
@media (forced-colors: active) {
  .colorings button, .gauge .bar, .gauge i, .gauge progress, .gauge mark, #stage .ring { forced-color-adjust: none; }
  :is(.tools, .milks) [aria-pressed="true"] { color: HighlightText; background: Highlight; border-color: Highlight; }

  .colorings button { border: 0; outline-color: CanvasText; }
  .colorings svg { stroke: CanvasText; stroke-width: 1; }
  .colorings [aria-pressed="true"] { box-shadow: inset 0 0 0 3px Highlight; }

  .gauge mark { color: MarkText; background: Mark; }
  .gauge .bar, .gauge i, .gauge progress { outline: 1px solid CanvasText; }
  .gauge .bar, .gauge progress, .gauge progress::-webkit-progress-bar { background: Canvas; }
  .gauge progress { appearance: none; }
  .gauge progress::-webkit-progress-value { background: CanvasText; }
  .gauge progress::-moz-progress-bar { background: CanvasText; }
}
