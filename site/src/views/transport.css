.transport { display: flex; align-items: center; gap: 1rem; min-height: 5.9rem; }
button { flex: none; width: 5.5rem; }
.timeline { flex: 1; min-width: 0; }
input { width: 100%; }

.spans { display: flex; margin-inline: .5rem; }
.spans span { flex-basis: 0; overflow: hidden; background: var(--secondary); box-shadow: inset -2px 0 #120e0d; font-size: .8rem; text-align: center; }
.spans .current { background: var(--burn); color: #000; }

p { flex: none; width: 6.5rem; color: var(--muted-foreground); text-align: right; }
b { display: block; color: #ff6a4d; font: 600 1.7rem/1.1 var(--font-digits); text-shadow: 0 0 .6em #ff3b1a99; white-space: nowrap; word-spacing: -.4em; }

.shadow { fill: #6b0f05; fill-rule: evenodd; opacity: .72; }
