.accuracy { display: grid; gap: .35rem; padding: .55rem .7rem; border-radius: .5rem; background: var(--success-soft); font-size: .85rem; }
.missed { background: var(--destructive-soft); }
p { display: flex; align-items: center; gap: .5rem; margin: 0; font-weight: 500; }
ul { margin: 0; padding: 0; list-style: none; }
li { margin: 0; text-wrap: pretty; }
ul, .remedy { margin-left: 1.5rem; }

.hatching {
  flex: none;
  width: 1rem;
  height: 1rem;
  border: 1px solid var(--miss);
  stroke: var(--miss);
  stroke-width: 2;
  stroke-linecap: square;
}
