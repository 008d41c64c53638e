.patch, .tag, .wet { --pencil: var(--burn); }
.dodge { --pencil: var(--dodge); }
.erase { --pencil: #fff; }
.wet { fill: var(--pencil); fill-opacity: .4; fill-rule: evenodd; stroke: var(--pencil); stroke-width: .28; }
.patch { fill: none; stroke: var(--pencil); stroke-width: .28; stroke-linejoin: round; filter: drop-shadow(0 0 .12px #000); }
.tag rect { fill: var(--tag, #120e0d); opacity: .85; }
.level { fill: var(--pencil); font: 600 2.6px var(--font-sans); text-anchor: middle; dominant-baseline: central; }
.stripe { fill: var(--miss); }
.missed { fill-rule: evenodd; stroke: var(--miss); stroke-width: .3; }

@media print, (max-width: 40rem) {
  .tag { transform: translate(var(--across), var(--down)) scale(var(--enlargement)); transform-box: fill-box; transform-origin: center; }
}
