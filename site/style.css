@import "stet/look";

/* The amber of a safelight. */
@palette { color: #ff9f45; gray: warm }

:root {
  --font-heading: "Iowan Old Style", "Palatino Linotype", Palatino, Georgia, "Liberation Serif", serif;
  --font-digits: ui-monospace, "SF Mono", Menlo, Consolas, "Liberation Mono", monospace;
  --spacing: 3.5px;
  --burn: #ffb067;
  --dodge: #8fd8ff;
  --miss: #ff3d6e;
}

.darkroom {
  display: block;
  border: 0;
  border-radius: 0;
  min-height: 100dvh;
  padding: 0 max(1rem, 2vw, (100vw - 104rem) / 2) 3rem;
  background: radial-gradient(60rem 26rem at 6rem -8rem, #7a1d0e88, transparent) no-repeat, #120e0d;
}

.darkroom.dropping::after {
  content: "Drop a picture to start painting on it";
  position: fixed;
  inset: 1rem;
  z-index: 9;
  display: grid;
  place-items: center;
  border: 2px dashed var(--burn);
  border-radius: 1rem;
  background: #120e0ddd;
  font: 1.75rem var(--font-heading);
  pointer-events: none;
}

.masthead { display: flex; flex-wrap: wrap; align-items: center; gap: .75rem; padding: .8rem 0; }
.masthead > svg { width: 2.1rem; height: 2.1rem; color: var(--burn); stroke-width: 1.25; }
.masthead hgroup { flex: 1 1 15rem; display: block; }
.masthead h1 { font-size: 1.45rem; font-weight: 500; line-height: 1.15; }
.masthead p { margin: 0; font-size: .85rem; }

.bench { display: grid; grid-template-columns: minmax(0, 1fr) 24rem; gap: 2rem 1.5rem; align-items: start; }
.bench h2 { margin: 0; font: 500 1.35rem var(--font-heading); }
.workspace { display: grid; grid-template-columns: minmax(0, 1fr); gap: .6rem; }
.workspace [role=tabpanel] { margin: 0; padding: 0; }
.pair { display: grid; grid-template-columns: 1fr 1fr; gap: .75rem; }
.pair :is(input, select) { width: 100%; min-width: 0; }

.panel {
  display: grid;
  grid-template-columns: minmax(0, 1fr);
  gap: .8rem;
  padding: 1rem;
  border: 1px solid var(--border);
  border-radius: .75rem;
  background: var(--background);
}

.timer-sheet :is(td, th) { padding: .3rem .4rem; }

.card-height { display: grid; grid-template-columns: auto 1fr; align-items: center; column-gap: .75rem; }
.card-height input { grid-area: 1 / 2; }
.card-height small { grid-column: 1 / -1; }

@media (max-width: 62rem) {
  .bench { grid-template-columns: minmax(0, 1fr); gap: 1.25rem; }
}

@page { size: portrait; margin: 12mm; }

@media print {
  :root, body { background: #fff; }
  .darkroom { display: none; }
}
