.patch, .level { --pencil: var(--burn); }
.dodge { --pencil: var(--dodge); }
.patch { fill: none; stroke: var(--pencil); stroke-width: .3; stroke-linejoin: round; }

.level {
  fill: var(--pencil);
  stroke: #120e0d;
  stroke-width: .7;
  stroke-linejoin: round;
  paint-order: stroke;
  font: 700 3.6px var(--font-sans);
  text-anchor: middle;
  dominant-baseline: central;
}
