@import "stet/look";
@palette { color: #e0a93b; gray: cool }

:root {
  --font-size: 14px;
  --font-heading: "Iowan Old Style", Palatino, Georgia, serif;
  --ink: #13222b;
  --glass: #13222be0;
  --paper: #f3ead6;
  --faded: #a9bac0;
  --safe: #7fdc9a;
  --close: #ffc94d;
  --lost: #ff7a66;
}

html, body { height: 100%; margin: 0; overflow: hidden; background: var(--ink); }

main {
  display: grid;
  grid-template: auto minmax(0, 1fr) auto / minmax(0, 1fr);
  height: 100dvh;
  color: var(--paper);
  background: var(--ink);
}

h1, h2, p { margin: 0; }
canvas { position: absolute; inset: 0; width: 100%; height: 100%; }

/* The bar along the top */

.masthead {
  display: grid;
  grid-template-columns: 1fr minmax(0, 38rem) 1fr;
  gap: 0.5rem 1.25rem;
  align-items: center;
  padding: 0.5rem 1rem;
}

h1 { font-size: 1.35rem; line-height: 1.15; }
h1 em { color: var(--close); font-weight: 400; white-space: nowrap; }

.forecast { margin-top: 0.2rem; color: var(--faded); font-variant-numeric: tabular-nums; white-space: nowrap; }
.forecast.flooding { color: var(--close); font-weight: 700; }
.controls { display: flex; gap: 0.35rem; justify-content: end; }
main button[aria-pressed=true] { color: var(--ink); background: var(--close); }

.overview { position: relative; aspect-ratio: 464 / 56; min-height: 2.75rem; width: 100%; }
.overview canvas { border-radius: 6px; }

/* The crossings are 64 cells apart, so equal tabs after a margin of 16 put one over each. */
.overview [role=tablist] {
  position: absolute;
  inset: 0 0 0 calc(100% * 16 / 464);
  display: flex;
  gap: 0;
  padding: 0;
  border: 0;
  box-shadow: none;
}

.overview [role=tab] {
  flex: 1;
  justify-content: center;
  height: auto;
  margin: 0;
  padding: 0;
  border: 0;
  background: none;
  box-shadow: none;
}

.marker {
  display: grid;
  place-items: center;
  width: 1.5rem;
  height: 1.5rem;
  border: 2px dashed var(--paper);
  border-radius: 50%;
  color: var(--paper);
  background: var(--glass);
  font-weight: 700;
}

.marker.open { border: 2px solid var(--ink); color: var(--ink); background: var(--safe); }
.marker.close { color: var(--ink); background: var(--lost); }
[aria-selected=true] .marker { outline: 2px solid white; outline-offset: 2px; }

/* The main picture */

.stage { position: relative; overflow: hidden; }
.plan { touch-action: none; cursor: crosshair; }
.no-gpu { position: absolute; inset: 0; display: grid; place-items: center; font-size: 1.25rem; }

.toolbar {
  position: absolute;
  inset: auto auto 0.6rem 0.6rem;
  display: flex;
  gap: 0.75rem;
  align-items: center;
  max-width: calc(100% - 8.5rem);
  padding: 0.3rem 0.8rem 0.3rem 0.3rem;
  border-radius: 10px;
  background: var(--glass);
}

.yard { min-width: 5.5rem; font-weight: 700; font-variant-numeric: tabular-nums; white-space: nowrap; }
.hint { color: var(--faded); font-size: 0.85rem; line-height: 1.2; }

.legend {
  position: absolute;
  inset: 0.6rem auto auto 0.6rem;
  display: flex;
  gap: 0.9rem;
  padding: 0.35rem 0.7rem;
  border-radius: 10px;
  background: var(--glass);
}

.legend p { display: flex; gap: 0.35rem; align-items: center; color: var(--faded); font-size: 0.8rem; }

.bands {
  width: 5rem;
  height: 0.6rem;
  border-radius: 3px;
  background: linear-gradient(
    to right,
    #ffe27a 16.6%, #ffab45 0 33.3%, #f2663f 0 50%, #cf2f62 0 66.6%, #8a1f7d 0 83.3%, #42156b 0
  );
}

/* The panel along the bottom */

.dock {
  display: grid;
  grid-template-columns: 21rem minmax(0, 1fr);
  gap: 1rem;
  height: 14rem;
  margin: 0;
  padding: 0.75rem 1rem;
}

.about { display: flex; flex-direction: column; gap: 0.3rem; }
.about h2 { font-size: 1.3rem; }
.advice { color: var(--faded); line-height: 1.35; }
.state { color: var(--close); font-weight: 600; }
.state.open { color: var(--safe); }
.building { display: flex; flex-wrap: wrap; gap: 0.3rem 0.75rem; align-items: center; margin-top: auto; }
.building label { color: var(--faded); font-size: 0.85rem; }

.cut { position: relative; border-radius: 8px; overflow: hidden; }
.cut canvas { cursor: crosshair; }

.spare {
  position: absolute;
  bottom: 3px;
  display: block;
  width: auto;
  padding: 0 0.4rem;
  border-radius: 1rem;
  background: var(--glass);
  font-size: 0.75rem;
  font-variant-numeric: tabular-nums;
  white-space: nowrap;
  translate: -50%;
}

.spare.close { color: var(--ink); background: var(--lost); }

/* Dialogs and notices */

dialog.sheet { width: 42rem; max-width: calc(100vw - 1.5rem); color: var(--paper); background: var(--ink); }
dialog.sheet td { font-variant-numeric: tabular-nums; }

.toasts { --toasts-inset: 6.25rem 1rem auto auto; }
