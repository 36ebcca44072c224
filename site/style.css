/* Each section has all the rules for one part of the page, with its changes for other windows last.
   These are the windows, in the order in which their rules override each other:

     short        up to 480px high, as a sideways phone is. The cards drop what they can spare.
     upright      no wider than 6 to 5. The cards go above and below the dish, and not beside it.
     small phone  upright, and up to 700px high. The cards tighten up further. */

@import "stet/look";

/* The build reads the palette, so it can't use --ink. Keep the two the same. */
@palette { color: #24408e; gray: warm }

:root {
  --ink: #24408e;
  --radius: 12px;
  --font-heading: ui-rounded, "Nunito", "Varela Round", system-ui, sans-serif;

  /* The look would enlarge these for a touch screen, and then less would fit than with a mouse. */
  --control-height: 2rem;
  --look-text: 0.875rem;
  --small: calc(0.875rem * 0.93);
}

/* ## The window */

html, body { height: 100%; overflow: hidden; background: #17485a; }

/* The canvas fills the window, and the dish is drawn in whatever room the cards leave. */
canvas { position: fixed; inset: 0; width: 100%; height: 100%; touch-action: none; cursor: crosshair; }

main {
  position: fixed;
  inset: 0;
  display: grid;

  /* Where there isn't room for everything, the cards shrink and scroll before the dish is lost. */
  --stage: minmax(40vmin, 1fr);
  --card-width: minmax(0, 12.25rem);
  grid-template: "tool-card stage milk-card" var(--stage) / var(--card-width) var(--stage) var(--card-width);
  gap: 0.5rem;
  padding: 0.75rem;
  user-select: none;
}

/* A large window has larger cards. They stay near the dish, which is about as wide as the window is
   high. The 29rem is for both cards and their gaps. */
@media (min-width: 1400px) and (min-height: 760px) {
  html { font-size: 120%; }
  main { padding-inline: max(0.75rem, (100vw - 100vh - 29rem) / 2); }
}

@media (max-height: 480px) {
  main { --card-width: minmax(0, 10.5rem); padding: 0.4rem; }
}

@media (max-aspect-ratio: 6 / 5) {
  main {
    grid-template: "milk-card" minmax(0, auto) "stage" var(--stage) "tool-card" minmax(0, auto) / minmax(0, 1fr);
    padding: 0.5rem;
  }
}

@media (max-aspect-ratio: 6 / 5) and (max-height: 700px) {
  main { gap: 0.25rem; }
}

/* ## The stage */

#stage { grid-area: stage; position: relative; display: grid; place-items: center; container-type: size; pointer-events: none; }
#stage > * { grid-area: 1 / 1; }
#stage .alert { background: var(--card); }
#stage .ring { width: 7cqmin; height: 7cqmin; border: 2px solid var(--ink); border-radius: 50%; box-shadow: 0 0 0 2px white; }
.dishes { --across: 100cqmin; display: grid; }
.dish { display: grid; place-items: center; width: var(--across); height: var(--across); container-type: size; }

/* A pair stands side by side, with a margin below each dish for its caption. No size here depends
   on what a caption says, so the dishes can't jump. A margin gets at least the 4.25rem of height that
   the barest caption needs, unless that's over half the stage, and at most the 12rem that holds the
   fullest. Under a small dish it spreads to 9rem if it can, so that fewer of its lines wrap. */
.dishes.pair {
  --gap: 0.5rem;
  --across: min((100cqw - var(--gap)) / 2, 100cqh - min(4.25rem, 50cqh));
  grid-auto-flow: column;
  grid-template: var(--across) min(100cqh - var(--across), 12rem) / repeat(2, max(var(--across), min((100cqw - var(--gap)) / 2, 9rem)));
  column-gap: var(--gap);
  justify-items: center;
}

.margin { display: grid; align-items: start; justify-items: center; justify-self: stretch; margin-top: 0.25rem; container: margin / size; }

/* On a tall stage the dishes are larger one above the other, with their margins beside them. A margin
   takes 6.25rem to 10rem from its dish, and up to 13rem if that's to spare. On a stage that's under
   12rem wide, the 6.25rem would leave a dish less than it has side by side. */
@container (orientation: portrait) and (min-width: 12rem) {
  .dishes.pair {
    --across: min((100cqh - var(--gap)) / 2, 100cqw - clamp(6.25rem, 36cqw, 10rem));
    grid-auto-flow: row;
    grid-template: repeat(2, var(--across)) / var(--across) min(100cqw - var(--across), 13rem);
    gap: var(--gap) 0;
  }

  .margin { align-items: center; margin: 0 0 0 0.25rem; }
}

/* ## The cards */

/* The tool card, the milk card and each caption have this mark, by which fingers.stet finds them too.
   The class "card" would bring the look's rules with it. */
[data-card] {
  display: grid;
  overflow: auto;
  color: var(--foreground);
  background: #fffaf0;
  box-shadow: var(--drop) #04161d80;
}

.tool-card, .milk-card { --drop: 5px 8px 20px; position: relative; gap: 0.8rem; padding: 0.85rem; border-radius: 18px; }
.tool-card { grid-area: tool-card; align-self: center; max-height: 100%; }

/* A pair's gauges leave this card, so it hangs from its top, and its buttons stay where they are. */
.milk-card {
  --above: max(0px, 50vh - 14rem);
  grid-area: milk-card;
  align-self: start;
  margin-top: var(--above);
  max-height: calc(100% - var(--above));
}

h1 { margin: 0; font-size: 1.55rem; font-weight: 800; line-height: 1.05; color: var(--ink); }
h2 { margin: 0 0 0.35rem; font-size: 0.8rem; font-weight: 700; }

/* A finger's events go to whatever it landed on, and are lost if that's a label that then changes. */
button * { pointer-events: none; }

/* Fingers get taller buttons wherever there's height to spare. Cards at the sides have no width to spare. */
@media (pointer: coarse) and ((min-height: 760px) or (max-aspect-ratio: 3 / 4)) {
  .tool-card, .milk-card { --control-height: 2.75rem; }
  @media (aspect-ratio > 6 / 5) { .actions .icon { width: 2rem; } }
}

@media (max-height: 480px) {
  .tool-card { gap: 0.45rem; padding: 0.55rem; }
  .milk-card { --above: max(0px, 50vh - 10rem); gap: 0.25rem; padding: 0.3rem 0.55rem; }
  h1 { font-size: 1rem; }
  h2 { margin-bottom: 0.15rem; }
}

@media (max-aspect-ratio: 6 / 5) {
  .tool-card, .milk-card { justify-self: center; width: min(100%, 34rem); gap: 0.45rem 0.6rem; padding: 0.6rem 0.7rem; }
  .tool-card { grid-template-columns: 1fr auto; align-items: center; }
  .milk-card { --above: 0px; grid-template-columns: auto 1fr; align-items: end; }
  h1 { font-size: 1.2rem; }
}

@media (max-aspect-ratio: 6 / 5) and (max-height: 700px) {
  .tool-card, .milk-card { row-gap: 0.25rem; padding-block: 0.3rem; }
}

/* ## Hints and remarks */

.hint { display: grid; color: var(--muted-foreground); }
.hint > * { grid-area: 1 / 1; margin: 0; }
.hint .room { visibility: hidden; }
.hint .room::before { content: attr(data-text); }
:is(.tool-card, .milk-card) .hint { font-size: 0.85rem; line-height: 1.4; }

@media (max-height: 480px) {
  .tool-card .hint { display: none; }
  .milk-card .hint { font-size: 0.75rem; line-height: 1.25; }
}

@media (max-aspect-ratio: 6 / 5) {
  :is(.tool-card, .milk-card) .hint { grid-column: 1 / -1; font-size: clamp(0.68rem, 3.4vw, 0.78rem); text-align: center; }
}

/* ## The tool card's buttons */

.tools { display: grid; grid-template-columns: 1fr 1fr; gap: 0.4rem; }
.tools button { flex-direction: column; gap: 0.15rem; height: auto; padding: 0.55rem 0; font-size: 0.8rem; }
.tools svg { width: 1.6rem; height: 1.6rem; }
.tools [aria-pressed="true"] { color: white; background: var(--ink); border-color: var(--ink); }

.colors { display: grid; gap: 0.25rem; }
.dot-it { gap: 0.3rem; height: 2rem; min-height: 0; padding: 0 0.5rem; font-size: 0.8rem; white-space: nowrap; }
.colorings { display: grid; grid-template-columns: repeat(5, 1fr); }
.colorings button { display: grid; place-items: center; height: 2.5rem; padding: 0; border-radius: 10px; }
.colorings svg { width: 1.85rem; height: 1.85rem; fill: currentColor; }
.colorings [aria-pressed="true"] { background: white; box-shadow: inset 0 0 0 2px var(--ink); }
.coloring-red { color: #f52650; }
.coloring-yellow { color: #fbc20e; }
.coloring-green { color: #2cb857; }
.coloring-blue { color: #1e8cf0; }
.coloring-purple { color: #8a38dc; }

.actions { display: flex; gap: 0.4rem; }
.actions .show { flex: 1; }

@media (max-height: 480px) {
  .tools button { padding: 0.3rem 0; }
  .colorings svg { width: 1.5rem; height: 1.5rem; }
}

@media (max-aspect-ratio: 6 / 5) {
  .tools { grid-column: 1 / -1; grid-template-columns: repeat(4, 1fr); }
  .tools button { padding: 0.35rem 0; }
  .colors { grid-column: 1 / -1; grid-template-columns: 1fr auto; align-items: center; }
  .colorings svg { max-width: 9.5vw; }
  .actions { grid-area: 1 / 2; }
}

@media (max-aspect-ratio: 6 / 5) and (max-height: 700px) {
  .tools button { gap: 0; padding: 0.15rem 0; }
  .tools svg { width: 1.25rem; height: 1.25rem; }
  .colorings button { height: 2.1rem; }
}

/* ## The milk card's buttons */

/* These wipe the picture, so they always have their heading, and don't look like the views' switch. */
.milks { display: flex; gap: 0.25rem; }
.milks button, .bring-back { gap: 0.2rem; height: 2rem; min-height: 0; font-size: 0.8rem; white-space: nowrap; }
.milks button { flex: auto; padding: 0 0.1rem; color: var(--ink); background: white; border: 1px solid var(--ink); }
.milks [aria-pressed="true"] { color: white; background: var(--ink); }
.bring-back { padding: 0 0.25rem; }

.segmented { display: flex; width: 100%; }
.segmented button { flex: auto; padding-inline: 0.3rem; font-size: 0.8rem; }

@media (max-aspect-ratio: 6 / 5) {
  .pouring, .looking { display: flex; flex-wrap: wrap; align-items: center; gap: 0.15rem 0.4rem; }
  .pouring { grid-column: 1 / -1; }
  .pouring h2, .looking h2 { margin: 0; }
  .pouring h2 { flex: 1 1 4.5rem; max-width: max-content; line-height: 1.15; }
  .milks, .segmented { flex: 1 0 auto; width: auto; }
  .bring-back { padding-inline: min(0.5rem, 1.5vw); }
  .bring-back, .segmented button { font-size: min(0.8rem, 4vw); }
}

@media (max-height: 480px), (max-aspect-ratio: 6 / 5) and (max-height: 700px) {
  .looking h2 { display: none; }
}

/* ## Every gauge. Each of the three shapes below adds its own layout to this. */

/* The "Soap" view is drawn in these three colors, so they have to match paint/layers.stet. */
.gauge .surface { background: #2fcf98; }
.gauge .below { background: #2f7fb0; }
.gauge .bound { background: #f0b445; }

.gauge .bar { display: flex; height: 0.8rem; overflow: hidden; border-radius: 1rem; background: #e9e3d5; }
.gauge .bar span { transition: width 0.25s linear; }
.gauge dl { gap: 0; }
.gauge dl div { display: flex; justify-content: space-between; }
.gauge dt, .gauge dd { margin: 0; font-weight: normal; color: inherit; font-variant-numeric: tabular-nums; }
.gauge i { display: inline-block; width: 0.6rem; height: 0.6rem; margin-right: 0.4rem; border-radius: 50%; }
.gauge .fat { font-size: inherit; }
.gauge .count strong { font-size: 1.15em; color: var(--ink); font-variant-numeric: tabular-nums; }
.gauge mark { padding: 0 0.25em; border-radius: 0.4em; color: inherit; background: #f8d58d; }

/* In a label, the look would always give this a line of its own. */
.gauge progress { grid-column: auto; width: 100%; }

/* ## A lone dish's gauge, on the milk card */

.lone-gauge .count { display: flex; justify-content: space-between; align-items: baseline; gap: 0 0.3em; }

/* Beside the dish it's a column, with a line for each figure. */
@media (aspect-ratio > 6 / 5) {
  .lone-gauge { font-size: 0.8rem; }
  .lone-gauge dl { display: grid; margin: 0.4rem 0; }
  .lone-gauge .fat { grid-template-columns: 1fr auto; gap: 0.15rem; }
  .lone-gauge progress { grid-column: 1 / -1; }
  .lone-gauge .count { flex-wrap: wrap; margin: 0.5em 0 0; }

  @media (max-height: 480px) {
    .lone-gauge dl { margin-block: 0.1rem; }
    .lone-gauge .count { margin-top: 0.2em; font-size: 0.68rem; }
  }
}

/* Above the dish it's a strip. Nothing in it wraps, since a new line would move the dish. */
@media (max-aspect-ratio: 6 / 5) {
  .lone-gauge {
    grid-column: 1 / -1;
    display: grid;
    grid-template-columns: 1fr auto;
    align-items: center;
    column-gap: 0.6em;
    font-size: min(0.72rem, 3.1vw);
    white-space: nowrap;
  }

  .lone-gauge .soap { grid-column: 1 / -1; }
  .lone-gauge dl { display: flex; justify-content: space-between; margin: 0.25rem 0; }
  .lone-gauge dl div { gap: 0.3rem; }
  .lone-gauge dt { font-size: inherit; }
  .lone-gauge .fat { grid-template-columns: auto 2.2rem 1fr; align-items: center; gap: 0.4rem; }
  .lone-gauge .count { margin: 0; line-height: 1.2; }
}

@media (max-height: 480px), (max-aspect-ratio: 6 / 5) and (max-height: 700px) {
  .lone-gauge h2 { display: none; }
}

/* ## A caption, which is the gauge in the margin of each dish of a pair */

.caption {
  --drop: 3px 5px 12px;
  gap: 0.25em;
  width: min(100cqw, 25rem);
  max-height: 100cqh;
  padding: 0.35em 0.5em;
  border-radius: 0.9em;
  font-size: 0.7rem;
  line-height: 1.25;
  pointer-events: auto;
}

.caption header { display: flex; flex-wrap: wrap; justify-content: space-between; align-items: baseline; gap: 0 0.4em; }
.caption header h2 { margin: 0; font-size: 1.15em; line-height: inherit; }
.caption .count { display: contents; }
.caption .soap h2 { margin-bottom: 0.25em; font-size: inherit; }
.caption dl { display: grid; margin: 0.25em 0 0; }
.caption dt { font-size: inherit; line-height: inherit; text-align: start; }
.caption .fat { grid-template-columns: auto 2.7em 1fr; align-items: center; gap: 0.3em; line-height: inherit; white-space: nowrap; }
.caption progress { min-width: 0; }

/* The name, the counts and the fat always show. The remark comes next, and then the soap, each only
   where it's whole. A narrower caption wraps onto more lines, so each width below goes with the height
   that a caption needs there, with "Full after", the longest remark and a little to spare. If their
   words or sizes change, the tests of fitting tell whether these still hold. */
.caption .hint, .caption .soap, .caption .soap h2 { display: none; }

/* The remark takes five lines at 5.5rem wide, three at 8.5rem and two at 14rem. */
@container margin ((width >= 5.5rem) and (height >= 11.5rem)) or ((width >= 8.5rem) and (height >= 7.25rem)) or ((width >= 14rem) and (height >= 5.75rem)) {
  .caption .hint { display: grid; }
}

/* The soap needs 8rem for a figure to share a line with its label. It adds nearly 4rem of height, or
   3rem once its figures share lines. Below 8.5rem, the name and the counts need a third line. */
@container margin ((width >= 8rem) and (height >= 13rem)) or ((width >= 8.5rem) and (height >= 11rem)) or ((width >= 14rem) and (height >= 8.5rem)) {
  .caption .soap { display: block; }
}

/* Here "Fat left" and its figure fill a line, and leave nothing for the bar. */
@container margin (width < 5.5rem) {
  .caption { padding-inline: 0.25em; }
  .caption .fat { display: flex; flex-wrap: wrap; gap: 0 0.3em; }
  .caption progress { display: none; }
}

/* Here the soap's figures can share lines, as the name and the counts do. */
@container margin (width >= 14rem) {
  .caption dl { display: flex; flex-wrap: wrap; justify-content: space-between; column-gap: 0.5em; }
  .caption dl div { gap: 0.3em; }
  .caption header h2 { flex: auto; }
}

/* Here all of it fits in larger type, with the soap's heading too. */
@container margin (width >= 24rem) and (height >= 11rem) {
  .caption { gap: 0.4em; padding: 0.7em 0.9em; font-size: 0.85rem; }
  .caption .soap h2 { display: block; }
}

/* ## Tooltips and the help */

.tip { pointer-events: none; }
.tip.in-the-way { visibility: hidden; }

.help { user-select: text; }
.help header { display: flex; align-items: center; justify-content: space-between; }
.help h2 { margin: 0; font-size: 1.3rem; color: var(--ink); }

/* ## High contrast */

/* A high-contrast theme replaces every color and drops every shadow, so what's told by color keeps its own. */
@media (forced-colors: active) {
  .colorings button, .gauge .bar, .gauge i, .gauge progress, .gauge mark, #stage .ring { forced-color-adjust: none; }
  :is(.tools, .milks) [aria-pressed="true"] { color: HighlightText; background: Highlight; border-color: Highlight; }

  .colorings button { border: 0; outline-color: CanvasText; }
  .colorings svg { stroke: CanvasText; stroke-width: 1; }
  .colorings [aria-pressed="true"] { box-shadow: inset 0 0 0 3px Highlight; }

  .gauge mark { color: MarkText; background: Mark; }
  .gauge .bar, .gauge i, .gauge progress { outline: 1px solid CanvasText; }
  .gauge .bar, .gauge progress, .gauge progress::-webkit-progress-bar { background: Canvas; }
  .gauge progress { appearance: none; }
  .gauge progress::-webkit-progress-value { background: CanvasText; }
  .gauge progress::-moz-progress-bar { background: CanvasText; }
}
