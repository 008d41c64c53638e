.cutting-sheet { break-before: page; break-inside: avoid; }
header { display: grid; grid-template-columns: 26mm 1fr auto; gap: 4mm; align-items: center; height: 24mm; margin-bottom: 3mm; }
header > :global(svg.card-picture) { height: 22mm; }
h3 { margin: 0; font-size: 16pt; }
small { color: inherit; font-size: 10pt; font-weight: 400; }
p { margin: 0; font-size: 9pt; }
.height { margin-bottom: 2mm; font-size: 12pt; font-weight: 600; text-align: center; }
.ruler { width: 30mm; border: .3mm solid #000; border-top: 0; font-size: 6.5pt; text-align: center; }

/* A line that runs along the very edge still shows its whole width. */
.template { display: block; max-width: none; overflow: clip; overflow-clip-margin: content-box 1px; }
path, rect { fill: none; stroke: #000; stroke-width: 1px; stroke-linejoin: round; vector-effect: non-scaling-stroke; }
rect { stroke-dasharray: 5; }
.cut { fill: #e4e4e4; fill-rule: evenodd; }
