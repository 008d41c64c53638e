.step { display: flex; align-items: center; gap: .75rem; line-height: 1.25; font-weight: 500; }
.step small { display: block; color: var(--muted-foreground); font-weight: 400; }
.height { white-space: nowrap; }
.time { font: 600 1.1rem var(--font-digits); color: var(--primary-text); word-spacing: -.3em; }
.step > :global(svg.card-picture) { flex: none; width: 3.3rem; height: 2.3rem; }
