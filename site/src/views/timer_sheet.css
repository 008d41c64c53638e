.step { display: flex; align-items: center; gap: .75rem; line-height: 1.25; font-weight: 500; }
.step small { display: block; color: var(--muted-foreground); font-weight: 400; }
.height { white-space: nowrap; }
.time { font: 600 1.1rem var(--font-digits); color: var(--primary-text); word-spacing: -.3em; }
.time > span { display: block; white-space: nowrap; }
.step > :global(svg.card-picture) { flex: none; width: 3.3rem; height: 2.3rem; }

/* The times need room, so a step's words wrap, and then go under its picture. The height always has
   a line to itself, or the rows would grow and move the slider while it's being dragged. */
@media screen {
  .step { flex-wrap: wrap; row-gap: .15rem; white-space: normal; }
  .step > span { flex: 1 1 4.75rem; }
  .height { display: block; }
}

@media screen and (max-width: 24rem) {
  .time { font-size: .95rem; }
}
