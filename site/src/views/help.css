.help { width: min(42rem, 100vw - 2rem); max-width: none; }
h2 { font: 500 1.5rem var(--font-heading); }
li + li { margin-top: .4rem; }
.keys { display: block; columns: 11.5rem; column-gap: 1.5rem; font-size: .85rem; }
