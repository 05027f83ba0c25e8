@import "stet/look";
@palette { color: #e0a93b; gray: cool }

:root {
  --font-size: 14px;
  --font-heading: "Iowan Old Style", Palatino, Georgia, serif;
  --ink: #13222b;
  --glass: #13222be0;
  --paper: #f3ead6;
  --faded: #a9bac0;
  --safe: #7fdc9a;
  --close: #ffc94d;
  --lost: #ff7a66;
}

html, body { height: 100%; margin: 0; overflow: hidden; background: var(--ink); }

main {
  display: grid;
  grid-template: auto minmax(0, 1fr) auto / minmax(0, 1fr);
  height: 100dvh;
  color: var(--paper);
  background: var(--ink);
  touch-action: manipulation;
}

h1, h2, p { margin: 0; }
canvas { position: absolute; inset: 0; width: 100%; height: 100%; }

/* The bar along the top */

.masthead {
  display: grid;
  grid-template-columns: minmax(14rem, 1fr) minmax(0, 38rem) minmax(max-content, 1fr);
  gap: 0.5rem 1.25rem;
  align-items: center;
  padding: 0.5rem 1rem;
}

h1 { font-size: 1.35rem; line-height: 1.15; }
h1 em { color: var(--close); font-weight: 400; white-space: nowrap; }

.forecast { margin-top: 0.2rem; color: var(--faded); font-variant-numeric: tabular-nums; white-space: nowrap; }
.forecast.flooding { color: var(--close); font-weight: 700; }
.controls { display: flex; gap: 0.35rem; justify-content: end; }
main button[aria-pressed=true], .unfolded .fold { color: var(--ink); background: var(--close); }

.overview { position: relative; aspect-ratio: 464 / 56; min-height: 2.75rem; width: 100%; }
.overview canvas { border-radius: 6px; }

/* The crossings are 64 cells apart, so equal tabs after a margin of 16 put one over each. */
.overview [role=tablist] {
  position: absolute;
  inset: 0 0 0 calc(100% * 16 / 464);
  display: flex;
  gap: 0;
  padding: 0;
  border: 0;
  box-shadow: none;
}

.overview [role=tab] {
  flex: 1;
  justify-content: center;
  height: auto;
  min-height: 0;
  margin: 0;
  padding: 0;
  border: 0;
  background: none;
  box-shadow: none;
}

.marker {
  display: grid;
  place-items: center;
  width: 1.5rem;
  height: 1.5rem;
  border: 2px dashed var(--paper);
  border-radius: 50%;
  color: var(--paper);
  background: var(--glass);
  font-weight: 700;
}

.marker.open { border: 2px solid var(--ink); color: var(--ink); background: var(--safe); }
.marker.close { color: var(--ink); background: var(--close); }
.marker.struck { color: var(--ink); background: var(--lost); }
[aria-selected=true] .marker { outline: 2px solid white; outline-offset: 2px; }

/* The main picture */

/* The controls over the picture each have a cell of this grid, so that none can cover another. */
.stage {
  position: relative;
  display: grid;
  grid-template:
    "legend    legend" minmax(0, 1fr)
    "keys      keys"
    "aftermath aftermath"
    "toolbar   zoom" / minmax(0, 1fr) auto;
  gap: 0.5rem;
  place-items: end start;
  padding: 0.6rem;
  overflow: hidden;
}

.legend, .keys, .aftermath, .toolbar, .zoom, .fold { position: relative; }
.fold { display: none; grid-area: fold; align-self: start; }
.plan { touch-action: none; cursor: crosshair; }
.plan:focus-visible { outline-offset: -2px; }
.no-gpu { position: absolute; inset: 0; display: grid; place-items: center; font-size: 1.25rem; }

.toolbar {
  grid-area: toolbar;
  display: flex;
  gap: 0.75rem;
  align-items: center;
  padding: 0.3rem 0.8rem 0.3rem 0.3rem;
  border-radius: 10px;
  background: var(--glass);
}

.yard { flex: none; min-width: 5.5rem; line-height: 1.1; font-weight: 700; font-variant-numeric: tabular-nums; white-space: nowrap; }
.yard span { display: block; color: var(--close); font-size: 0.85rem; }
.hint { color: var(--faded); font-size: 0.85rem; line-height: 1.2; }

.zoom { grid-area: zoom; display: flex; gap: 0.3rem; }

.aftermath {
  grid-area: aftermath;
  display: flex;
  flex-wrap: wrap;
  gap: 0.3rem;
  padding: 0.3rem;
  border-radius: 10px;
  background: var(--glass);
}

.aftermath p { flex-basis: 100%; padding-inline: 0.3rem; contain: inline-size; color: var(--close); font-weight: 700; }

.legend {
  grid-area: legend;
  align-self: start;
  display: grid;
  grid-auto-flow: column;
  gap: 0.3rem 0.9rem;
  align-items: center;
  padding: 0.35rem 0.7rem;
  border-radius: 10px;
  background: var(--glass);
}

.goal {
  position: absolute;
  inset: 0.6rem auto auto 50%;
  padding: 0.3rem 0.9rem;
  border-radius: 10px;
  background: var(--glass);
  font: italic 1.05rem var(--font-heading);
  translate: -50%;
  pointer-events: none;
}

.keys {
  grid-area: keys;
  padding: 0.3rem 0.7rem;
  border-radius: 10px;
  background: var(--glass);
  font-size: 0.85rem;
  pointer-events: none;
}

.plan:not(:focus-visible) + .keys { display: none; }

.legend p { display: flex; gap: 0.35rem; align-items: center; color: var(--faded); font-size: 0.8rem; line-height: 1; white-space: nowrap; }
.legend label { white-space: nowrap; }
.legend .segmented { grid-area: 2 / 1 / 3 / 3; justify-self: start; }

.bands {
  width: 5rem;
  height: 0.6rem;
  border-radius: 3px;
  background: linear-gradient(
    to right,
    #ffe27a 16.6%, #ffab45 0 33.3%, #f2663f 0 50%, #cf2f62 0 66.6%, #8a1f7d 0 83.3%, #42156b 0
  );
}

.bands.deeper { background: linear-gradient(to right, #ffb89c 25%, #ff7f5c 0 50%, #e5382a 0 75%, #9c0d14 0); }
.bands.less { background: linear-gradient(to right, #c3cfff 25%, #8497ff 0 50%, #4450e6 0 75%, #1c1a99 0); }
.bands:is(.deeper, .less) { width: 3rem; }

/* The panel along the bottom */

.dock {
  display: grid;
  grid-template-columns: 21rem minmax(0, 1fr);
  gap: 1rem;
  height: 14rem;
  margin: 0;
  padding: 0.75rem 1rem;
}

.about { display: flex; flex-direction: column; gap: 0.3rem; }
.about h2 { font-size: 1.3rem; }
.advice { color: var(--faded); line-height: 1.35; }
.state { color: var(--close); font-weight: 600; }
.state.open { color: var(--safe); }
.building { display: flex; flex-wrap: wrap; gap: 0.3rem 0.75rem; align-items: center; margin-top: auto; }
.building label { color: var(--faded); font-size: 0.85rem; }

.cut { position: relative; border-radius: 8px; overflow: hidden; }
.cut canvas { cursor: crosshair; }

/* This is as wide as the least gap between two piers, and no label is wider. */
.labels { position: absolute; inset: 0 auto 0 0; container: labels / inline-size; pointer-events: none; }

.spare {
  position: absolute;
  bottom: 3px;
  display: block;
  width: max-content;
  max-width: calc(100% - 2px);
  overflow-x: clip;
  padding: 0 0.4rem;
  border-radius: 1rem;
  background: var(--glass);
  font-size: 0.75rem;
  font-variant-numeric: tabular-nums;
  white-space: nowrap;
  translate: -50%;
  pointer-events: auto;
}

.spare.close { color: var(--ink); background: var(--lost); }
.spare:has(.result) { padding-block: 1px; border-radius: 0.5rem; line-height: 1.15; text-align: center; }
.result { display: block; color: var(--close); font-size: inherit; }
.fell { color: var(--lost); }
.spare.close .result { color: inherit; }

@container labels (max-width: 7.5rem) {
  .spare span { display: none; }
}

/* If even the figures are too wide, every other label goes above its pier, where it hides no
   footing. Each then has the room of two, and a point toward its own pier. */
@container labels (max-width: 3.6rem) {
  .spare { max-width: calc(200% - 2px); padding-inline: 0.2rem; }
  .spare:nth-of-type(even) { top: 3px; bottom: auto; }

  .spare::after {
    content: "";
    position: absolute;
    inset: auto calc(50% - 5px) 100%;
    height: 6px;
    background: inherit;
    clip-path: polygon(50% 0, 100% 100%, 0 100%);
  }

  .spare:nth-of-type(even)::after { top: 100%; bottom: auto; scale: 1 -1; }
}

/* Dialogs and notices */

dialog.reading { width: 42rem; max-width: calc(100vw - 1.5rem); }
dialog.reading :is(h2, p) { margin-bottom: 0.75rem; }
dialog.reading * + h2 { margin-top: 1.5rem; }
dialog.reading dl.shortcuts { columns: 2; }

/* "Close" has the focus, so a guide that's taller than the window would open at its end. */
dialog.guide footer { position: sticky; bottom: 0; pointer-events: none; }
dialog.guide footer button { pointer-events: auto; }

dialog.reading td { font-variant-numeric: tabular-nums; }
dialog.findings { width: 23rem; padding-inline: 0.7rem; }
.piers { max-height: max(100dvh - 17rem, 8rem); }
.piers :is(th, td) { height: 2.15rem; padding: 0 0.35rem; }

/* Notices go at the right. Each layout says how far down, and a phone's also says how far while its
   controls are unfolded. Only a dialog in a small window moves them from there. */
.toasts { --top: var(--notices-top); --toasts-inset: var(--top) 1rem var(--bottom, auto) auto; }
.unfolded ~ * .toasts { --top: var(--notices-top-unfolded, var(--notices-top)); }

/* A blank button is only there so that its notice can be taken away. */
.toast:has(button:empty) :is(button:empty, kbd) { display: none; }

/* Smaller windows

   Every window gets just one of six layouts. These limits are in rem, which is usually 16 pixels.

                      | under 35 wide | 35 to 52       | to 60          | wider
     -----------------+---------------+----------------+----------------+-------
     over 46 high     | upright phone | stacked        | wide           | wide
     to 46            | upright phone | upright phone  | wide           | wide
     34 high or less  | small phone   | sideways phone | sideways phone | short

   Over 52 wide, the title, the map and the buttons fit side by side at their full size. From 35, the
   toolbar and the flood's buttons fit in one row, and no phone on its side is over 60. At 34 high or
   less there's room for only two rows of controls over the picture. Up to 46, a stacked window's
   picture is too low to keep the layer's controls in it.

   The rules above are the wide layout. Next comes the trimming that several layouts share, which
   makes things smaller or leaves them out. Then come the layouts, which move them. */

/* Trimming */

/* The goal would run into the layer's switch, so it goes below that. */
@media (width <= 66rem) {
  .goal { inset: 3rem auto auto 0.6rem; font-size: 0.9rem; translate: none; }
}

/* A narrow window has fewer words, and no zoom buttons. */
@media (width <= 52rem) {
  .masthead { column-gap: 0.25rem; padding: 0.5rem; }
  h1 { font-size: 0.95rem; }
  .forecast { font-size: 0.78rem; white-space: normal; }
  .controls { gap: 0.15rem; }
  .controls button { width: 2.3rem; min-width: 0; padding: 0; }
  .controls span { position: absolute; opacity: 0; pointer-events: none; }
  .toolbar { gap: 0.5rem; }
  .hint, .aftermath p, .about .advice, .spare span, .zoom { display: none; }
  .dock { gap: 0.5rem; padding: 0.5rem; }
  .about { align-items: baseline; }
  .building { width: 100%; }
  :root:has(:modal) .toasts { --top: 0; }
}

/* The narrowest have no room for the whole title, or for the tools' icons. */
@media (width <= 22rem) {
  h1 em, .toolbar svg { display: none; }
}

/* The three phone layouts have tighter controls, and fold the layer's away behind a button. */
@media (width < 35rem), (width <= 52rem) and (height <= 46rem), (width <= 60rem) and (height <= 34rem) {
  .masthead { row-gap: 0.25rem; padding-block: 0.25rem; }
  .stage { gap: 0.25rem; padding: 0.35rem; }
  .stage:not(.unfolded) .legend, .aftermath svg { display: none; }
  .fold { display: inline-flex; width: 2.25rem; height: 2.25rem; min-width: 0; min-height: 0; }
  .toolbar { gap: 0.4rem; padding: 0 0.4rem 0 0; }
  .toolbar button { gap: 0.25rem; padding-inline: 0.4rem; font-size: 0.875rem; }
  .yard { min-width: 0; font-size: 0.875rem; }
  .yard span { font-size: 0.8rem; }
  .aftermath { gap: 0.25rem; padding: 0; background: none; }
  .legend { gap: 0.1rem 0.5rem; padding: 0.2rem 0.35rem; }
  :is(.aftermath, .legend, .building) :is(button, label) { font-size: 0.8rem; }
  :is(.aftermath, .legend, .building) button { padding-inline: 0.45rem; }
  .legend p { gap: 0.25rem; font-size: 0.75rem; }
  .bands:is(.deeper, .less) { width: 2.25rem; }
  .about h2 { font-size: 1rem; }
  .state { font-size: 0.75rem; }
  .building { column-gap: 0.5rem; }
}

/* The layouts. One that's inside another begins from that one, and no window gets both outer ones. */

/* Wide: notices go below the bar along the top. */
:root { --notices-top: 6.25rem; }

/* Stacked: the map goes under the title, and the cut under its bridge's name. Notices go below the
   layer's switch and its views. */
@media (width < 35rem), (width <= 52rem) and (height > 34rem) {
  :root { --notices-top: 12.5rem; }
  .masthead { grid-template-columns: minmax(0, 1fr) auto; }
  .overview { grid-area: 2 / 1 / 3 / 3; max-height: 4rem; }
  .dock { grid-template: auto 9.5rem / minmax(0, 1fr); height: auto; }
  .about { flex-flow: row wrap; column-gap: 0.75rem; }

  /* Upright phone: the flood's buttons go to the top, beside the fold's. Notices go below those. */
  @media (width < 35rem), (height <= 46rem) {
    :root { --notices-top: 9.25rem; --notices-top-unfolded: 14rem; }
    h1 { font-size: 0.8rem; }
    .forecast { margin: 0; line-height: 1.15; }

    .stage {
      grid-template:
        "fold    aftermath"
        "legend  legend" minmax(0, 1fr)
        "keys    keys"
        "toolbar toolbar" / auto minmax(0, 1fr);
    }

    .aftermath { align-self: start; }
    .goal { position: relative; inset: auto; grid-area: aftermath; align-self: center; font-size: 0.8rem; }
    .dock { gap: 0.35rem; padding-block: 0.35rem; }
    .about { gap: 0.15rem 0.5rem; }

    /* Small phone: the map lies over the picture, and the masons' row folds away too. */
    @media (height <= 34rem) {
      .masthead { position: relative; row-gap: 0; }
      .overview { position: absolute; z-index: 1; inset: 100% 0 auto; grid-area: auto; height: 2.25rem; min-height: 0; aspect-ratio: auto; }
      .stage { padding-top: 2.6rem; }
      .dock { grid-template-rows: auto minmax(0, 1fr); gap: 0; height: 8rem; padding-block: 0.25rem; }
      .unfolded ~ .dock { height: 10.5rem; }
      .stage:not(.unfolded) ~ .dock .building { display: none; }
    }
  }
}

/* Short: there's one row of controls at the top of the picture, and one at the bottom. Notices go
   between them. */
@media (width >= 35rem) and (height <= 34rem) {
  :root { --notices-top: 7rem; }
  .overview { max-height: 2.75rem; }
  .masthead { grid-template-columns: auto minmax(0, 1fr) auto; padding-block: 0.25rem; }

  .stage {
    grid-template:
      "legend  legend    legend" minmax(0, 1fr)
      "keys    keys      keys"
      "toolbar aftermath zoom" / auto 1fr auto;
  }

  .aftermath { justify-self: end; }
  .legend .segmented { grid-area: auto; }
  .dock { grid-template: minmax(0, 1fr) / 13rem minmax(0, 1fr); height: 8rem; padding-block: 0.4rem; }
  .about { gap: 0; }
  .about h2 { font-size: 1rem; }
  .state { font-size: 0.75rem; }
  .about .advice, .goal, .hint, .aftermath :is(p, svg) { display: none; }

  /* Sideways phone: the top row begins with the fold's button, and has the notices while it's folded. */
  @media (width <= 60rem) {
    :root { --notices-top: 3.4rem; --notices-top-unfolded: 7rem; }

    .stage {
      grid-template:
        "fold    legend  legend    legend" minmax(0, 1fr)
        "keys    keys    keys      keys"
        "toolbar toolbar aftermath zoom" / auto auto 1fr auto;
    }
  }
}

/* The inspection is often opened while its flood's notices are showing, so in any layout but the wide
   one it leaves them room. That's beside it in a low window of 40rem or more, which has the width for
   both, and otherwise below it. */

@media (width >= 40rem) and (height <= 34rem) {
  dialog.findings { margin-left: 0.5rem; }
  :root:has(.findings) .toasts { max-width: calc(100vw - 25rem); }
}

@media (width < 40rem), (width <= 52rem) and (height > 34rem) {
  dialog.findings { margin-top: 0.5rem; }
  .piers { max-height: max(100dvh - 20rem, 8rem); }
  :root:has(.toast ~ .toast) .piers { max-height: max(100dvh - 25rem, 6rem); }
  :root:has(.findings) .toasts { --top: auto; --bottom: 0.5rem; }
}
