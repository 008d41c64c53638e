.easel {
  --tallest: max(18rem, 100dvh - 17rem);
  display: grid;
  place-items: center;
  padding: .6rem;
  border-radius: .75rem;
  background: #070505;
}

.paper {
  --margin: .6rem;
  position: relative;
  box-sizing: content-box;
  width: min(100% - 2 * var(--margin), var(--tallest) * var(--shape));
  border: var(--margin) solid #f4f1ea;
  background: #f4f1ea;
}

.paper :global(canvas) { display: block; width: 100%; }

svg {
  position: absolute;
  inset: 0;
  width: 100%;
  height: 100%;
  cursor: crosshair;
  touch-action: none;
  user-select: none;
  outline-offset: .7rem;
}

svg:focus:not(:focus-visible) { outline: none; }

/* Shapes come and go during a stroke, so none of them may be the pointer's target. */
svg :global(*) { pointer-events: none; }

.cursor { fill: none; stroke: #fff; stroke-width: .2; filter: drop-shadow(0 0 .25px #000); }
.alert { position: absolute; inset: 1rem 1rem auto; }
